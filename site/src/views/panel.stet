// The notes beside the stone.
import icons { Icon }
import ../advice { advice, advice_for_cut }
import ../bench
import ./looks { Looks }
import ./sawing { Sawing }

pub view Panel() {
  <aside class="panel">
    <hgroup>
      <h2>{bench.game.design().title}</h2>
      <p class="flaw-count">"Exactly {bench.game.flaw_count().with_noun("flaw", "flaws")}"</p>
    </hgroup>
    <Counts/>
    <p class="advice" role="status">
      if bench.scene.plan is some(plan) {
        {advice_for_cut(bench.game, plan)}
      } else {
        {advice(bench.game, bench.specks, bench.missing.size)}
      }
    </p>
    if bench.is_planning {
      <Sawing/>
    } else {
      <div class="choices">
        <button class.primary={bench.game.marks_left() == 0} on.click={bench.set_planning(true)}>
          <Icon name={icons.slice}/>"Plan the cut"
        </button>
      </div>
      <Looks/>
    }
  </aside>
}

view Counts() {
  <dl class="counts">
    <div>
      <dt>"Looks"</dt>
      <dd>"{bench.game.looks.size} " <small>"par {bench.game.design().par}"</small></dd>
    </div>
    <div>
      <dt>"Marks"</dt>
      <dd>"{bench.game.marks.size} " <small>"of {bench.game.flaw_count()}"</small></dd>
    </div>
    <div>
      <dt>"Unexplained"</dt>
      <dd>{bench.specks.count(speck => not speck.is_explained())}</dd>
    </div>
  </dl>
}
