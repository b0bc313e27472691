// What each loupe has shown: the stone seen edge on, with its specks.
import ../bench
import ../moves
import ../pointing
import ../rules/compass { Compass }
import ../rules/outline { Facet }
import ../rules/specks { Speck }
import ../scene { color_of, number_of_wrong }

pub view Looks() {
  <div class="looks">
    for view in bench.game.looks key view.name { <Look view={view}/> }
  </div>
}

view Look(view: Compass) {
  live specks = bench.specks.filter(speck => speck.id.view == view)
  live is_all_traced = @specks.all(speck => speck.is_traced)
  live rows = rows_for(@specks)
  live verb = if @is_all_traced { "Hide" } else { "Trace" }

  <div class="look" role="group" aria-label="From the {view.label}" style.color={color_of(view)}>
    <div class="caption">
      <strong>"From the {view.label}"</strong>
      <span class="tally">{tally(@specks)}</span>
      if not @specks.is_empty() {
        <button
          class="small ghost"
          aria-label="{@verb} all from the {view.label}"
          on.click={moves.trace_view(view, not @is_all_traced)}
        >
          "{@verb} all"
        </button>
      }
    </div>
    <div class="eyepiece" style.--rows={@rows}>
      for i, facet in bench.game.stone().facets key i {
        if facet.faces(view) { <Band facet={facet} view={view}/> }
      }
      for speck in @specks key speck.id.number {
        <SpeckButton speck={speck} row={speck.id.number % @rows}/>
      }
      for i, missing in bench.scene.check.missing.filter(it => it.line.view == view) key i {
        <span
          class="missing"
          role="img"
          aria-label="A missing speck"
          style.left="{across(missing.line.offset)}%"
        >
          "×"
          if number_of_wrong(missing.mark, bench.scene.check) is some(number) {
            <sub>{number}</sub>
          }
        </span>
      }
    </div>
  </div>
}

fn tally(specks: [Speck]) -> Text {
  explained = specks.count(speck => speck.is_explained())
  if explained == 0 { return specks.size.with_noun("speck", "specks") }
  "{explained} of {specks.size} explained"
}

// Where an offset from the middle of the view is in the eyepiece, as a percentage of its width.
fn across(offset: F64) -> F64 { 50.0 + offset / 2.0 }

// A facet is brighter the more squarely it faces the loupe.
view Band(facet: Facet, view: Compass) {
  left = across(facet.edge.to.dot(view.right()))
  right = across(facet.edge.from.dot(view.right()))

  <span
    class="band"
    style.left="{left}%"
    style.width="{right - left}%"
    style.opacity="{0.4 - 0.6 * facet.outward.dot(view.gaze())}"
  ></span>
}

// In the narrowest eyepiece, two specks' dots don't touch if their offsets differ by this much.
const dot_room = 8.5

// Neighbors take turns in three rows, or in as many more as it takes for no two dots to touch.
fn rows_for(specks: [Speck]) -> Int {
  offsets = specks.map(speck => speck.line.offset)
  crowds = offsets.map(from => offsets.count(offset => from <= offset < from + dot_room))
  max(3, crowds.max() else 0)
}

// This runs for a second after each press on a speck, so its `running` says that there was one.
action note_speck_press() {
  restart if running

  await sleep(1s)
}

// Stet drops a press that comes just after one on another control, as the rest of a double tap,
// unless the control has data-allow-double-press. That's right if the first tap closed the tray,
// but not if it was on the neighboring speck. So specks have it only just after a speck's press.
live allows_double_press = note_speck_press.running

view SpeckButton(speck: Speck, row: Int) {
  <button
    class="plain speck"
    class.explained={speck.is_explained()}
    class.singled-out={pointing.singled_out == speck.id}
    aria-label="Speck {speck.id.view.letters} {speck.id.number}"
    aria-pressed={speck.is_traced}
    data-allow-double-press={if @allows_double_press { "" } else { none }}
    style.left="{across(speck.line.offset)}%"
    style.--row={row}
    on.pointerenter={pointing.single_out(speck.id)}
    on.pointerleave={pointing.single_out(none)}
    on.focus={pointing.single_out(speck.id)}
    on.blur={pointing.single_out(none)}
    on.click={
      moves.toggle_trace(speck.id)
      note_speck_press()
    }
  ></button>
}
