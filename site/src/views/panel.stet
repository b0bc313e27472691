// The notes beside the stone.
import ../bench
import ./looks { Looks }

pub view Panel() {
  live design = bench.game.design()

  <aside class="panel">
    <hgroup>
      <h2>{@design.title}</h2>
      <p class="flaw-count">"Exactly {bench.game.flaw_count().with_noun("flaw", "flaws")}"</p>
    </hgroup>
    <Looks/>
  </aside>
}
