// The tray of stones to choose from, with the best that the player has done on each.
import icons { Icon }
import random
import widgets/dialog
import ../bench
import ../money { dollars }
import ../rules/design { Design }
import ../rules/history { LotRefusal }
import ../rules/lot_number { last_tray_lot, read_lot }
import ../rules/season { Season, opening_purse }
import ../saves

pub view Tray(on.close) {
  var typed = ""
  var reason: Text? = none

  fn choose(design: Design) {
    refusal = bench.take_from_tray(design, typed: read_lot(@typed)) else return on.close()
    @reason = why_not_given(refusal, design)

    // On a phone, the stone that was chosen may be a long way below the box.
    Window.focus("lot-number")
    Window.scroll_into_view("lot-box")
  }

  <dialog.Dialog class="tray" aria-label="The tray" on.close={on.close()}>
    <header>
      <hgroup>
        <h2>"The tray"</h2>
        <p>"There's always another of each, with new flaws. An unfinished stone waits for you."</p>
      </hgroup>
      <button class="ghost icon" aria-label="Close" on.click={on.close()}>
        <Icon name={icons.x}/>
      </button>
    </header>
    <Offer season={saves.season} on.choose={on.close()}/>
    <div id="lot-box" class="lot-box">
      <label>
        "Lot number"
        <input
          id="lot-number"
          inputmode="numeric"
          autocomplete="off"
          aria-describedby="lot-advice"
          aria-invalid={@reason is not none}
          value={edit @typed}
          on.input={@reason = none}
        />
      </label>
      <div id="lot-advice">
        if @reason is some(reason) {
          <p class="refusal" role="alert">{reason}</p>
        } else {
          <p class="muted">
            "To try the same stone as a friend, type its lot and choose its design."
          </p>
        }
      </div>
    </div>
    <div class="stones">
      for design in Design.all key design.name {
        <Stone design={design} on.choose={choose(design)}/>
      }
    </div>
  </dialog.Dialog>
}

fn why_not_given(refusal: LotRefusal, design: Design) -> Text {
  match refusal {
    :unreadable => "A lot number is a whole number from 1, such as 6 or 1,234."
    :kept_for_seasons => "Lots above {last_tray_lot.with_commas()} are kept for seasons."
    :already_cut(lot) => "You've already cut {design.title} lot {lot}, so it can't be given again."
    :must_cut_first(lot) => "{design.title} lot {lot} has had a look, so it must be cut first."
  }
}

view Offer(season: Season, on.choose) {
  is_begun = not season.earlier.is_empty() or season.trade.gain() != 0 or season.trade.is_settled()

  <section class="offer" aria-label="Seasons">
    <div>
      <h3>"Trade for a season"</h3>
      <p>
        if season.is_finished() {
          "Season {season.number()} ended on {dollars(season.purse())}."
        } else if is_begun {
          "Stone {season.earlier.size + 1} of {Design.all.size}, with {dollars(season.purse())} in the purse."
        } else {
          "Eight stones, a purse of {dollars(opening_purse)}, and a price on every look."
        }
      </p>
      if season.best() is some(best) { <p class="best">"Best final purse: {dollars(best)}"</p> }
    </div>
    <button
      class.primary={not season.is_finished()}
      on.click={
        bench.take_up_season()
        on.choose()
      }
    >
      "{if is_begun { "Back to" } else { "Start" }} season {season.number()}"
    </button>
    if season.is_finished() {
      <button
        class="primary"
        on.click={
          bench.move_on()
          on.choose()
        }
      >
        "Start season {season.number() + 1}"
      </button>
    }
  </section>
}

view Stone(design: Design, on.choose) {
  live entry = saves.ledger.entry(design)

  <button
    class="plain stone"
    aria-current={bench.season is none and design == bench.game.design()}
    on.click={on.choose()}
  >
    <Thumbnail design={design}/>
    <strong>{design.title}</strong>
    <small>
      {design.flaw_count.with_noun("flaw", "flaws")}
      if @entry.price > 0 { " · {dollars(@entry.price)}" }
    </small>
    <span class="stars" role="img" aria-label="{@entry.stars} of 3 stars">
      for star in 1..=3 {
        <span class.earned={star <= @entry.stars}><Icon name={icons.star}/></span>
      }
    </span>
  </button>
}

view Thumbnail(design: Design) {
  <svg class="thumbnail" viewBox="-105 -105 210 210" aria-hidden="true">
    <polygon points={points_of(design, 1.0)}/>
    <polygon class="table" points={points_of(design, 0.55)}/>
  </svg>
}

fn points_of(design: Design, scale: F64) -> Text {
  var rng = random.new(0)
  design.corners(edit rng).map(corner => "{corner.x * scale},{corner.y * scale}").join(" ")
}
