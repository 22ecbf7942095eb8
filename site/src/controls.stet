// Turns the pointer and the keys into a hand on the brush.
import ./rules/brush { Hand, ticks_per_second }
import ./rules/grid
import ./rules/vector { Vector, at }

pub table Key | direction: Vector {
  left        | at(-1.0, 0.0)
  right       | at(1.0, 0.0)
  up          | at(0.0, -1.0)
  down        | at(0.0, 1.0)
  press       | at(0.0, 0.0)
}

// Keys go by their place on the keyboard, so that WASD is a cluster in any layout.
pub table key_for(code: Str) -> Key? {
  "ArrowLeft" or "KeyA"  => :left
  "ArrowRight" or "KeyD" => :right
  "ArrowUp" or "KeyW"    => :up
  "ArrowDown" or "KeyS"  => :down
  "Space"                => :press
  else                   => none
}

// Shift is no Key, since every key's event says whether it's down. It still belongs to the brush.
pub fn is_brush_key(code: Str) -> Bool {
  key_for(code) is not none or code is "ShiftLeft" | "ShiftRight"
}

// In units a second.
table key_speed(is_pressing: Bool, is_slow: Bool) -> F64 {
  _    | true => 120.0
  true | _    => 240.0
  _    | _    => 540.0
}

// The keys ease the hand's velocity round, which turns their eight directions into curves.
const key_easing = 0.16

// `pointer` is the id of the pointer that's pressing. A second finger is ignored while it is.
// `has_lifted` keeps a lift for the next tick, which would miss it if a press came first.
pub type Controls {
  target: Vector,
  pointer: Int? = none,
  keys: List<Key> = [],
  is_slow: Bool = false,
  glide: Vector = Vector {},
  has_lifted: Bool = false,
}

pub fn Controls.new(target: Vector) -> Controls { Controls { target } }

fn Controls.is_down(self) -> Bool { @pointer is not none or @keys.has(:press) }

// A mouse that's nudged while someone paints with the keys doesn't drag the brush away.
pub fn Controls.point(edit self, pointer: Int, target: Vector) {
  is_using_keys = @is_slow or not @keys.is_empty()
  if @pointer == pointer or (@pointer is none and not is_using_keys) { @target = target }
}

pub fn Controls.press(edit self, pointer: Int, target: Vector) {
  if @pointer is none { @pointer = pointer }
  @point(pointer, target)
}

pub fn Controls.lift(edit self, pointer: Int) {
  if @pointer != pointer { return }
  @pointer = none
  if not @is_down() { @has_lifted = true }
}

pub fn Controls.hold(edit self, key: Key) {
  if not @keys.has(key) { @keys.push(key) }
}

pub fn Controls.release(edit self, key: Key) {
  was_down = @is_down()
  @keys.retain(held => held != key)
  if was_down and not @is_down() { @has_lifted = true }
}

pub fn Controls.set_slow(edit self, is_slow: Bool) { @is_slow = is_slow }

pub fn Controls.let_go(edit self) {
  self = Controls { target: @target, has_lifted: @has_lifted or @is_down() }
}

// What the player is doing now. Chalk follows this, since it mustn't miss a tap between ticks.
pub fn Controls.hand(self) -> Hand { Hand { target: @target, is_pressing: @is_down() } }

// What the player does in the next tick.
pub fn Controls.next_hand(edit self) -> Hand {
  is_pressing = @is_down() and not @has_lifted
  @has_lifted = false
  var heading = Vector {}
  for key in @keys { heading += key.direction }
  wanted = heading.limited_to(1.0) * key_speed(is_pressing, @is_slow)
  @glide = @glide.toward(wanted, key_easing)
  @target = grid.nearest_inside(@target + @glide / F64(ticks_per_second))
  Hand { target: @target, is_pressing }
}
