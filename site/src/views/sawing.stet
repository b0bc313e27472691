// The controls for planning the cut. The sliders do all that dragging does.
import icons { Icon }
import ../bench
import ../money { dollars, gain_or_loss }
import ../moves
import ../rules/appraisal { carats, price_of, weight_of }
import ../rules/plan { cut_at, degrees_of, farthest_offset }

pub view Sawing() {
  live degrees = degrees_of(bench.cut).round_to(2)

  <p class="forecast">
    if bench.expected is some(piece) {
      weight = weight_of(piece.outline)
      <span>
        if bench.game.marks.is_empty() { "If it's clean" } else { "If your marks are right" }
      </span>
      <strong>"{carats(weight)} · {dollars(price_of(weight))}"</strong>
    } else {
      <span>"If your marks are right"</span>
      <strong class="danger">"No clean piece"</strong>
    }
    if bench.season is some(season) and bench.asking is some(asking) {
      sale = bench.expected.map(piece => price_of(weight_of(piece.outline))) else 0
      fees = season.trade.fees()
      <small>"Less {dollars(asking)} to buy, and {dollars(fees)} in fees"</small>
      <b class.danger={sale < asking + fees}>{gain_or_loss(sale - asking - fees)}</b>
    }
  </p>
  <label>
    <span class="caption">"Angle" <span class="figure">"{figure(@degrees)}°"</span></span>
    <input
      type="range"
      aria-label="Angle"
      min="-90"
      max="90"
      step="0.5"
      autofocus
      value={@degrees}
      on.input={moves.set_cut(cut_at(value, bench.cut.offset))}
    />
  </label>
  <label>
    <span class="caption">"Position" <span class="figure">{figure(bench.cut.offset)}</span></span>
    <input
      type="range"
      aria-label="Position"
      min={-farthest_offset}
      max={farthest_offset}
      step="0.25"
      value={bench.cut.offset}
      on.input={moves.set_cut(cut_at(degrees_of(bench.cut), value))}
    />
  </label>
  <div class="choices">
    <button on.click={bench.set_planning(false)}>
      <Icon name={icons.arrow_left}/>"Keep looking"
    </button>
    <button
      class="primary"
      disabled={not bench.game.is_split_by(bench.cut) or bench.shortfall is not none}
      on.click={moves.make_cut()}
    >
      if bench.asking is some(asking) {
        "Buy and cut, {dollars(asking)}"
      } else {
        <Icon name={icons.slice}/>"Make the cut"
      }
    </button>
  </div>
}

// A dragged cut can lie between a slider's steps. Adding zero drops the sign of -0.
fn figure(number: F64) -> Text { "{number.round_to(2) + 0.0}" }
