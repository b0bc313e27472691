// The notes beside the stone.
import icons { Icon }
import ../advice { advice, advice_for_cut, review }
import ../bench
import ./certificate { Certificate }
import ./looks { Looks }
import ./sawing { Sawing }

pub view Panel() {
  <aside class="panel">
    <hgroup>
      <h2>{bench.game.design().title}</h2>
      <p class="flaw-count">"Exactly {bench.game.flaw_count().with_noun("flaw", "flaws")}"</p>
    </hgroup>
    if bench.game.appraisal is some(appraisal) {
      <Certificate appraisal={appraisal}/>
      <p class="review">{review(appraisal)}</p>
    } else if bench.scene.plan is some(plan) {
      <Counts/>
      <p class="advice" role="status">{advice_for_cut(bench.game, plan)}</p>
      <Sawing/>
    } else {
      <Examining/>
    }
  </aside>
}

view Examining() {
  <Counts/>
  <p class="advice" role="status">{advice(bench.game, bench.specks, bench.missing.size)}</p>
  <div class="choices">
    <button class.primary={bench.game.marks_left() == 0} on.click={bench.set_planning(true)}>
      <Icon name={icons.slice}/>"Plan the cut"
    </button>
  </div>
  <Looks/>
}

view Counts() {
  <dl class="counts">
    <div>
      <dt>"Looks"</dt>
      <dd>"{bench.game.looks.size} " <small>"par {bench.game.design().par}"</small></dd>
    </div>
    <div>
      <dt>"Marks"</dt>
      <dd>"{bench.game.marks.size} " <small>"of {bench.game.flaw_count()}"</small></dd>
    </div>
    <div>
      <dt>"Unexplained"</dt>
      <dd>{bench.specks.count(speck => not speck.is_explained())}</dd>
    </div>
  </dl>
}
