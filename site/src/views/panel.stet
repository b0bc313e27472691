// The notes beside the stone.
import ../advice { advice }
import ../bench
import ./looks { Looks }

pub view Panel() {
  live design = bench.game.design()

  <aside class="panel">
    <hgroup>
      <h2>{@design.title}</h2>
      <p class="flaw-count">"Exactly {bench.game.flaw_count().with_noun("flaw", "flaws")}"</p>
    </hgroup>
    <dl class="counts">
      <div>
        <dt>"Looks"</dt><dd>"{bench.game.looks.size} " <small>"par {@design.par}"</small></dd>
      </div>
      <div>
        <dt>"Marks"</dt>
        <dd>"{bench.game.marks.size} " <small>"of {bench.game.flaw_count()}"</small></dd>
      </div>
      <div>
        <dt>"Unexplained"</dt><dd>{bench.specks.count(speck => not speck.is_explained())}</dd>
      </div>
    </dl>
    <p class="advice" role="status">{advice(bench.game, bench.specks, bench.missing.size)}</p>
    <Looks/>
  </aside>
}
