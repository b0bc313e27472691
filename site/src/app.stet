import ./bench
import ./views/stage { Stage }

view Page() {
  <div class="workshop dark">
    <header>
      <h1>"The Flaw in the Sapphire"</h1>
    </header>
    <main>
      <Stage/>
      <aside class="panel">
        <hgroup>
          <h2>{bench.game.design().title}</h2>
          <p class="flaw-count">"Exactly {bench.game.flaw_count().with_noun("flaw", "flaws")}"</p>
        </hgroup>
      </aside>
    </main>
  </div>
}
