// The notes beside the stone. The tray's stones and a season's each have their own top and bottom,
// and share the report between those.
import icons { Icon }
import ../advice { advice, advice_for_cut, findings }
import ../bench
import ../money { dollars, why_not_paid }
import ../moves
import ../review { review_of_cut, review_of_pass }
import ../rules/design { Design }
import ../rules/season { Season, Trade, check_fee }
import ../saves
import ./certificate { Certificate, Passed }
import ./help { Steps }
import ./looks { Looks }
import ./sawing { Sawing }
import ./statement { Statement }

// The report is outside both branches, so that it stays on the page as the player goes from the
// tray to a season. A certificate that was drawn afresh would fade in again, and take the focus.
pub view Panel() {
  <aside class="panel">
    if bench.season is some(season) { <SeasonTop season={season}/> } else { <TrayTop/> }
    <Report trade={bench.season?.trade}/>
    if bench.season is some(season) { <SeasonBottom season={season}/> } else { <TrayBottom/> }
  </aside>
}

// One of the tray's stones

view TrayTop() {
  <Heading><p class="lot">"Lot {bench.lot}"</p></Heading>
}

view TrayBottom() {
  if bench.game.appraisal is some(appraisal) {
    <WhatNext is_clean={appraisal.kept is not none}/>
  } else if bench.is_planning {
    <Sawing/>
  } else {
    if bench.game.looks.is_empty() and saves.ledger.stars() == 0 { <Steps/> }
    <div class="choices"><PlanButton/></div>
    <Looks/>
  }
}

view WhatNext(is_clean: Bool) {
  design = bench.game.design()

  <div class="choices">
    <button class.primary={not is_clean} on.click={bench.take_from_tray(design)}>
      "Another {design.title}"
    </button>
    <button class.primary={is_clean} on.click={bench.take_from_tray(design.next())}>
      "Next: {design.next().title}"<Icon name={icons.arrow_right}/>
    </button>
  </div>
}

// A season's stone

view SeasonTop(season: Season) {
  <Heading/>
  <dl class="purse">
    <div>
      <dt>"Season {season.number()}"</dt>
      <dd>"Stone {season.earlier.size + 1} " <small>"of {Design.all.size}"</small></dd>
    </div>
    if bench.asking is some(asking) { <div><dt>"Asking"</dt><dd>{dollars(asking)}</dd></div> }
    <div><dt>"Purse"</dt><dd aria-live="polite">{dollars(season.purse())}</dd></div>
  </dl>
}

view SeasonBottom(season: Season) {
  if bench.game.is_cut() {
    <MoveOn season={season}/>
  } else if bench.game.forgone is some(forgone) {
    <Passed forgone={forgone} trade={season.trade}/>
    <p class="review">{review_of_pass}</p>
    <MoveOn season={season}/>
  } else if bench.is_planning {
    <Sawing/>
    <Shortfall/>
    if bench.shortfall is not none { <div class="choices"><PassButton/></div> }
  } else {
    <div class="choices">
      <CheckButton trade={season.trade}/>
      <PlanButton/>
      <PassButton/>
    </div>
    <Findings trade={season.trade}/>
    <Shortfall/>
    <Looks/>
  }
}

view CheckButton(trade: Trade) {
  <button disabled={not trade.can_check()} on.click={moves.buy_check()}>
    if trade.is_checked { "Checked" } else { "Check, {dollars(check_fee)}" }
  </button>
}

view PassButton() {
  <button on.click={moves.pass_stone()}>"Pass"</button>
}

view Findings(trade: Trade) {
  <p class="findings" role="status">
    if bench.check is some(check) {
      {findings(bench.game, check)}
    } else if trade.can_check() {
      "A check shows wrong marks and guesses."
    } else {
      "A check needs a look and a mark."
    }
  </p>
}

view Shortfall() {
  if bench.shortfall is some(refusal) {
    <p class="shortfall" role="status">
      "{why_not_paid(refusal, thing: "The stone")} You can only pass."
    </p>
  }
}

view MoveOn(season: Season) {
  if season.is_finished() { <Statement season={season}/> }
  <div class="choices">
    <button class="primary" on.click={bench.move_on()}>
      if season.is_finished() {
        "Start season {season.number() + 1}"
      } else {
        "Next: {season.design().next().title}"<Icon name={icons.arrow_right}/>
      }
    </button>
  </div>
}

// What they share

view Heading(children: view()) {
  <hgroup>
    <h2>{bench.game.design().title}</h2>
    children()
    <p class="flaw-count">"Exactly {bench.game.flaw_count().with_noun("flaw", "flaws")}"</p>
  </hgroup>
}

// The counts and the advice, or the certificate for a cut. Only a season's stone has a `trade`.
view Report(trade: Trade?) {
  if bench.game.appraisal is some(appraisal) {
    <Certificate appraisal={appraisal} trade={trade}/>
    <p class="review">{review_of_cut(appraisal)}</p>
  } else if bench.scene.plan is some(plan) {
    <div class="wide-only"><Counts/></div>
    <p class="advice" role="status">{advice_for_cut(bench.game, plan)}</p>
  } else if bench.is_examining {
    <Counts/>
    <p class="advice" role="status">{advice(bench.game, bench.specks, bench.check)}</p>
  }
}

view PlanButton() {
  <button class.primary={bench.game.marks_left() == 0} on.click={bench.set_planning(true)}>
    <Icon name={icons.slice}/>"Plan the cut"
  </button>
}

view Counts() {
  <dl class="counts">
    <div>
      <dt>"Looks"</dt>
      <dd>
        "{bench.game.looks.size} "
        if bench.look_fee is some(fee) {
          if bench.game.looks.size < bench.game.views().size {
            <small>"next {dollars(fee)}"</small>
          }
        } else {
          <small>"par {bench.game.design().par}"</small>
        }
      </dd>
    </div>
    <div>
      <dt>"Marks"</dt>
      <dd>"{bench.game.marks.size} " <small>"of {bench.game.flaw_count()}"</small></dd>
    </div>
    <div>
      <dt>"Unexplained"</dt>
      <dd>{bench.specks.count(speck => not speck.is_explained())}</dd>
    </div>
  </dl>
}
