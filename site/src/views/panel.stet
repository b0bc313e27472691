// The notes beside the stone.
import icons { Icon }
import ../advice { advice, advice_for_cut, findings }
import ../bench
import ../money { dollars, reason_for }
import ../review { review_of_cut, review_of_pass }
import ../rules/design { Design }
import ../rules/season { Season, asking_price, check_fee }
import ./certificate { Certificate, Passed }
import ./help { Steps }
import ./looks { Looks }
import ./sawing { Sawing }
import ./statement { Statement }

pub view Panel() {
  <aside class="panel">
    <hgroup>
      <h2>{bench.game.design().title}</h2>
      if bench.season is none { <p class="lot">"Lot {bench.lot}"</p> }
      <p class="flaw-count">"Exactly {bench.game.flaw_count().with_noun("flaw", "flaws")}"</p>
    </hgroup>
    if bench.season is some(season) { <Purse season={season}/> }
    if bench.game.appraisal is some(appraisal) {
      <Certificate appraisal={appraisal} trade={bench.season?.trade}/>
      <p class="review">{review_of_cut(appraisal)}</p>
      if bench.season is some(season) {
        <MoveOn season={season}/>
      } else {
        <WhatNext is_clean={appraisal.kept is not none}/>
      }
    } else if bench.game.forgone is some(forgone) and bench.season is some(season) {
      <Passed forgone={forgone} trade={season.trade}/>
      <p class="review">{review_of_pass}</p>
      <MoveOn season={season}/>
    } else if bench.scene.plan is some(plan) {
      <div class="wide-only"><Counts/></div>
      <p class="advice" role="status">{advice_for_cut(bench.game, plan)}</p>
      <Sawing/>
      <Shortfall/>
      if bench.shortfall is not none { <div class="choices"><Pass/></div> }
    } else {
      <Examining/>
    }
  </aside>
}

view Purse(season: Season) {
  <dl class="purse">
    <div>
      <dt>"Season {season.number()}"</dt>
      <dd>"Stone {season.earlier.size + 1} " <small>"of {Design.all.size}"</small></dd>
    </div>
    <div><dt>"Asking"</dt><dd>{dollars(asking_price(bench.game))}</dd></div>
    <div><dt>"Purse"</dt><dd aria-live="polite">{dollars(season.purse())}</dd></div>
  </dl>
}

view Examining() {
  <Counts/>
  <p class="advice" role="status">{advice(bench.game, bench.specks, bench.check)}</p>
  if bench.season is none and bench.game.looks.is_empty() and bench.ledger.stars() == 0 { <Steps/> }
  <div class="choices">
    if bench.season is some(season) {
      <button disabled={not season.trade.can_check()} on.click={bench.buy_check()}>
        if season.trade.is_checked { "Checked" } else { "Check, {dollars(check_fee)}" }
      </button>
    }
    <button class.primary={bench.game.marks_left() == 0} on.click={bench.set_planning(true)}>
      <Icon name={icons.slice}/>"Plan the cut"
    </button>
    if bench.season is not none { <Pass/> }
  </div>
  if bench.season is some(season) {
    <p class="findings" role="status">
      if bench.check is some(check) {
        {findings(bench.game, check)}
      } else if season.trade.can_check() {
        "A check shows wrong marks and guesses."
      } else {
        "A check needs a look and a mark."
      }
    </p>
  }
  <Shortfall/>
  <Looks/>
}

view Pass() {
  <button on.click={bench.pass_stone()}>"Pass"</button>
}

view Shortfall() {
  if bench.shortfall is some(refusal) {
    <p class="shortfall" role="status">
      "{reason_for(refusal, thing: "The stone")} You can only pass."
    </p>
  }
}

view MoveOn(season: Season) {
  if season.is_finished() { <Statement season={season}/> }
  <div class="choices">
    <button class="primary" on.click={bench.move_on()}>
      if season.is_finished() {
        "Start season {season.number() + 1}"
      } else {
        "Next: {season.design().next().title}"<Icon name={icons.arrow_right}/>
      }
    </button>
  </div>
}

view WhatNext(is_clean: Bool) {
  design = bench.game.design()

  <div class="choices">
    <button class.primary={not is_clean} on.click={bench.take_from_tray(design)}>
      "Another {design.title}"
    </button>
    <button class.primary={is_clean} on.click={bench.take_from_tray(design.next())}>
      "Next: {design.next().title}"<Icon name={icons.arrow_right}/>
    </button>
  </div>
}

view Counts() {
  <dl class="counts">
    <div>
      <dt>"Looks"</dt>
      <dd>
        "{bench.game.looks.size} "
        if bench.look_fee is some(fee) {
          if bench.game.looks.size < bench.game.views().size {
            <small>"next {dollars(fee)}"</small>
          }
        } else {
          <small>"par {bench.game.design().par}"</small>
        }
      </dd>
    </div>
    <div>
      <dt>"Marks"</dt>
      <dd>"{bench.game.marks.size} " <small>"of {bench.game.flaw_count()}"</small></dd>
    </div>
    <div>
      <dt>"Unexplained"</dt>
      <dd>{bench.specks.count(speck => not speck.is_explained())}</dd>
    </div>
  </dl>
}
