// The canvas, and the loupes that stand round it.
import browser
import ../bench
import ../gestures
import ../keys
import ../money { dollars }
import ../moves
import ../pointing
import ../paint/motion { Motion }
import ../paint/picture { paint }
import ../rules/compass { Compass }
import ../rules/evidence { Verdict }
import ../rules/plane { Point, point }
import ../scene { bench_size, color_of, color_of_mark, number_of_wrong }

pub view Stage() {
  // On a small phone the saw's button is a long way below the stone, and so is the certificate.
  task show_the_outcome {
    run while bench.game.is_over()

    Window.scroll_into_view("stone")
  }

  <div class="stage">
    <Canvas/>
    if not bench.game.is_over() {
      for i, verdict in bench.scene.check.verdicts key i {
        if verdict != :sound {
          <Tag index={i} place={bench.game.marks[i]} verdict={verdict}/>
        }
      }
    }
    if bench.is_examining {
      for view in bench.game.views() key view.name { <Loupe view={view}/> }
    }
  </div>
}

view Canvas() {
  var canvas: HTMLCanvasElement? = none
  var pixels = 0
  var motion = Motion {}
  var last_frame = 0.0

  fn watch_size(element: HTMLCanvasElement) {
    @canvas = element
    ResizeObserver(_ => {
      @pixels = (F64(element.client_width) * window.device_pixel_ratio).to_int_clamped(1, 4096)
    }).observe(element)
  }

  // This listens on the way down, since a click that closes the tray isn't heard on the way up.
  fn watch_clicks(element: HTMLCanvasElement) {
    window.on_click(click => {
      if element.contains(click.target_element) { return }
      gestures.note_click_elsewhere(point(click.client_x, click.client_y))
    }, capture: true)
  }

  // The canvas is painted only while something is changing.
  task repaint {
    restart on bench.scene, @pixels

    element = @canvas else return
    pen = element.get_context("2d") else return
    loop {
      now = await Window.next_frame()
      is_moving = @motion.advance(bench.scene, seconds_between(@last_frame, now))
      @last_frame = now
      if element.width != @pixels or element.height != @pixels {
        element.width = @pixels
        element.height = @pixels
      }

      paint(pen, bench.scene, @motion)
      if not is_moving { return }
    }
  }

  <canvas
    id="stone"
    role="application"
    tabindex="0"
    aria-label="The stone"
    aria-description="The arrow keys aim, and Enter places or lifts a mark."
    class.over-speck={pointing.singled_out is not none}
    class.finished={bench.game.is_over()}
    class.can-grab={gestures.can_grab}
    on.mount={
      watch_size(element)
      watch_clicks(element)
    }
    on.keydown={keys.press(event)}
    on.blur={pointing.aim_at(none)}
    on.pointerdown={gestures.press(event)}
    on.pointermove={gestures.move(event)}
    on.pointerup={gestures.release(event)}
    on.pointercancel={gestures.cancel(event)}
    on.pointerleave={gestures.leave()}
  ></canvas>
}

// A long gap counts as a short one. For someone who has asked for less motion, every gap is long
// enough for all of it to finish.
fn seconds_between(last_frame: F64, now: F64) -> F64 {
  if Window.matches_media("(prefers-reduced-motion: reduce)") { return 60.0 }
  (now - last_frame).clamp(1.0, 50.0) / 1000.0
}

// This is markup, and not paint, so that it can be read on a phone and by a screen reader.
view Tag(index: Size, place: Point, verdict: Verdict) {
  <span
    class="tag"
    role="img"
    aria-label="Mark {index + 1} is {if verdict == :wrong { "wrong" } else { "a guess" }}"
    style.color={color_of_mark(verdict)}
    style.left="{50.0 + 100.0 * place.x / bench_size}%"
    style.top="{50.0 + 100.0 * (place.y + 7.0) / bench_size}%"
  >
    if verdict == :wrong and number_of_wrong(index, bench.scene.check) is some(number) {
      "#{number} "
    }
    {verdict.name}
  </span>
}

// Only the first click of several counts. In a tab that's behind, it can bring up a higher price.
view Loupe(view: Compass) {
  live is_used = bench.game.looks.has(view)
  live price = if @is_used { none } else { bench.look_fee.map(fee => dollars(fee)) }

  <button
    class="plain loupe"
    class.inviting={bench.game.looks.is_empty()}
    aria-label="Look from the {view.label}"
    aria-description={@price}
    aria-pressed={@is_used}
    style.color={color_of(view)}
    style.--x={view.x}
    style.--y={view.y}
    style.--slant={view.x.abs() + view.y.abs()}
    on.pointerenter={pointing.consider(view)}
    on.pointerleave={pointing.consider(none)}
    on.focus={pointing.consider(view)}
    on.blur={pointing.consider(none)}
    on.click={if event.click_count < 2 { moves.look(view) }}
  >
    <span>{view.letters}</span>
    if @price is some(price) { <span class="fee">{price}</span> }
  </button>
}
