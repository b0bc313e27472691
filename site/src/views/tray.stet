// The tray of stones to choose from, with the best that the player has done on each.
import icons { Icon }
import random
import widgets/dialog
import ../bench
import ../rules/design { Design }

pub view Tray(on.close) {
  <dialog.Dialog class="tray" aria-label="The tray" on.close={on.close()}>
    <header>
      <hgroup>
        <h2>"The tray"</h2>
        <p>"There's always another of each, with new flaws. An unfinished stone waits for you."</p>
      </hgroup>
      <button class="ghost icon" aria-label="Close" on.click={on.close()}>
        <Icon name={icons.x}/>
      </button>
    </header>
    <div class="stones">
      for design in Design.all key design.name {
        <Stone
          design={design}
          on.choose={
            bench.take_from_tray(design)
            on.close()
          }
        />
      }
    </div>
  </dialog.Dialog>
}

view Stone(design: Design, on.choose) {
  live entry = bench.ledger.entry(design)

  <button class="plain stone" aria-current={design == bench.game.design()} on.click={on.choose()}>
    <Thumbnail design={design}/>
    <strong>{design.title}</strong>
    <small>
      {design.flaw_count.with_noun("flaw", "flaws")}
      if @entry.price > 0 { " · ${@entry.price.with_commas()}" }
    </small>
    <span class="stars" role="img" aria-label="{@entry.stars} of 3 stars">
      for star in 1..=3 {
        <span class.earned={star <= @entry.stars}><Icon name={icons.star}/></span>
      }
    </span>
  </button>
}

view Thumbnail(design: Design) {
  <svg class="thumbnail" viewBox="-105 -105 210 210" aria-hidden="true">
    <polygon points={points_of(design, 1.0)}/>
    <polygon class="table" points={points_of(design, 0.55)}/>
  </svg>
}

fn points_of(design: Design, scale: F64) -> Text {
  var rng = random.new(0)
  design.corners(edit rng).map(corner => "{corner.x * scale},{corner.y * scale}").join(" ")
}
