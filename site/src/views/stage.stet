// The canvas on which the courtyard is shown and painted.
import browser
import ../controls { key_for }
import ../designing
import ../draft
import ../drawing/broom { draw_brush }
import ../drawing/bucket
import ../drawing/garden { draw_petals }
import ../drawing/pen { Pen, pen_for }
import ../drawing/scene { Scene }
import ../drawing/stick { draw_stick }
import ../game
import ../input
import ../rules/brush { running_low }
import ../rules/grid
import ../rules/vector { Vector, at }

pub view Stage() {
  title = if draft.is_open { "your own" } else { game.subject.title() }

  <canvas
    id="courtyard"
    key={(copy game.subject, draft.is_open)}
    role="application"
    tabindex="0"
    autofocus
    aria-label="The courtyard, with a design in chalk: {title}"
    on.pointerdown={if event.button == 0 { press(event) }}
    on.mousedown={event.stop_propagation()}
    on.pointermove={input.point(event.id, ground_under(event))}
    on.pointerup={input.lift(event.id)}
    on.pointercancel={input.lift(event.id)}
    on.keydown={hold_key(event)}
    on.keyup={release_key(event)}
    on.blur={input.let_go()}
    on.contextmenu.prevent={}
    on.mount={await animate(element)}
  ></canvas>
}

// A new round scrolls the page back, so a stroke that began with it wouldn't be where it was aimed.
fn press(event: PointerEvent) {
  will_scroll = game.is_watching and window.scroll_y > 0.0
  game.take_brush()
  if not will_scroll { input.press(event.id, ground_under(event)) }
}

fn hold_key(event: KeyEvent) {
  if not (event.ctrl or event.meta or event.alt) and key_for(event.code) is some(key) {
    event.prevent_default()
    game.take_brush()
    input.hold(key)
  }

  follow_shift(event)
}

fn release_key(event: KeyEvent) {
  if key_for(event.code) is some(key) { input.release(key) }
  follow_shift(event)
}

// Shift may have gone down in an earlier round or in a dialog, but every key says whether it's
// down.
fn follow_shift(event: KeyEvent) { input.set_slow(event.shift) }

fn ground_under(event: PointerEvent) -> Vector { at(event.x, event.y) * (grid.width / event.width) }

// The canvas is set up afresh whenever its size on the screen calls for another scale.
fn animate(canvas: HTMLCanvasElement) {
  loop {
    scale = scale_for(canvas)
    pen = pen_for(canvas, scale)
    var scene = Scene(game.round.courtyard, scale, has_chalk: designing.own_cells is none)
    scene.chalk_cells(designing.own_cells)
    draw(pen, scene)
    var last_frame = await Window.next_frame()
    while scale_for(canvas) == scale {
      ticks = game.round.ticks
      now = await Window.next_frame()
      game.advance(now - last_frame)
      last_frame = now
      if draft.is_open { scene.chalk_cells(designing.own_cells) }
      if game.round.ticks != ticks { draw(pen, scene) }
    }
  }
}

fn draw(pen: Pen, scene: Scene) {
  round = game.round
  scene.draw(pen, game.sight, round.seconds())
  if draft.is_open { draw_stick(pen, input.hand.target) } else { draw_brush_and_bucket(pen) }
  if not Window.matches_media("(prefers-reduced-motion: reduce)") {
    draw_petals(pen, round.seconds())
  }
}

fn draw_brush_and_bucket(pen: Pen) {
  round = game.round
  if round.is_dipping() {
    bucket.draw_ripples(pen, round.courtyard.bucket, round.seconds())
  } else if round.fullness() < running_low {
    bucket.draw_beckoning(pen, round.courtyard.bucket, round.seconds())
  }

  draw_brush(pen, round.brush, round.fullness())
}

// This goes up by halves, so that dragging the window's edge doesn't lay the stones at every step.
fn scale_for(canvas: HTMLCanvasElement) -> F64 {
  exact = F64(canvas.client_width) * window.device_pixel_ratio / grid.width
  ((exact * 2.0).ceil() / 2.0).clamp(1.0, 2.0)
}
