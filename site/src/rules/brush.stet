// How the brush moves. Its head skates after the hand, and its bristles trail after the head.
import math { pi }
import ./grid { Cell }
import ./reservoir { Speed, top_speed }
import ./vector { Vector }

pub const ticks_per_second = 60
const tick = 1.0 / F64(ticks_per_second)

pub const head_radius = 20.0
const bristle_count = 90
const shortest_bristle = 26.0
const longest_bristle = 54.0

// The head wants to close the gap to the hand at `eagerness` times that gap each second, and in
// each tick its velocity gets a share, `grip`, of the way to that.
const eagerness = 14.0
const grip = 0.4
const carrying_speed = 950.0

// A pressed brush waits until it has settled under the hand, so that it leaves no trail on its way
// there.
const resting_reach = 4.0
const resting_speed = 180.0

// A hand that has gone this far since it pressed has begun its stroke, so the brush lands sooner.
const shortest_drag = 4.0
const landing_reach = 34.0

// It never gets that near a hand that's moving fast, so it also lands once it's keeping pace.
const chasing_reach = 90.0
const chasing_speed = 400.0

// The bristles of a brush that's less full than this run dry one by one.
pub const running_low = 0.18

// What the painter is asking for.
pub data Hand { target: Vector, is_pressing: Bool = false }

// `root` is measured from the head's center, and `tip` is a place on the ground. A bristle is dry
// when the brush is less full than its `thirst`.
pub data Bristle { root: Vector, length: F64, thirst: F64, tip: Vector }

pub type Brush {
  pub readonly head: Vector,
  pub readonly velocity: Vector = Vector {},
  pub readonly is_down: Bool = false,
  pub readonly bristles: List<Bristle>,
  last_gap: F64 = 0.0,
  pressed_at: Vector? = none,
}

pub fn Brush.new(head: Vector) -> Brush {
  Brush { head, bristles: List.filled_by(bristle_count, number => bristle(number, head)) }
}

// The roots are spread as points on a dome would be if seen from above, which lays water evenly
// across a stroke in any direction. The middle ones are the longest, so the brush has a point.
fn bristle(number: Int, head: Vector) -> Bristle {
  golden_angle = pi * (3.0 - 5.0.sqrt())
  height = (F64(number) + 0.5) / F64(bristle_count)
  root = Vector.polar(F64(number) * golden_angle, head_radius * (1.0 - height * height).sqrt())
  Bristle {
    root,
    length: shortest_bristle + (longest_bristle - shortest_bristle) * height,
    thirst: running_low * (F64(number * 7 % 10) - 1.0) / 8.0,
    tip: head + root,
  }
}

pub fn Brush.speed(self) -> Speed { @velocity.length().to_int_clamped(0, top_speed) }

// The bristles splay when the brush is slow, and draw together when it's fast.
pub fn Brush.spread(self) -> F64 { 1.08 - 0.3 * F64(@speed()) / F64(top_speed) }

// Moves the brush on by one tick.
pub fn Brush.follow(edit self, hand: Hand) {
  claim if @is_down { hand.is_pressing }

  gap = grid.nearest_inside(hand.target) - @head
  @pressed_at = if hand.is_pressing { @pressed_at else hand.target } else { none }
  @is_down = hand.is_pressing and (@is_down or @has_caught_up(hand.target, gap.length()))
  @last_gap = gap.length()
  limit = if @is_down { F64(top_speed) } else { carrying_speed }
  @velocity = @velocity.toward(gap * eagerness, grip).limited_to(limit)
  @head = grid.nearest_inside(@head + @velocity * tick)
  @trail_bristles()
}

fn Brush.has_caught_up(self, target: Vector, gap: F64) -> Bool {
  is_dragging = @pressed_at is some(start) and start.distance_to(target) > shortest_drag
  if not is_dragging { return gap < resting_reach and @has_settled() }
  is_keeping_pace = @velocity.length() > chasing_speed and gap >= @last_gap
  gap < if is_keeping_pace { chasing_reach } else { landing_reach }
}

fn Brush.has_settled(self) -> Bool {
  @velocity.length() < resting_speed
    and @bristles.all(bristle => bristle.tip.distance_to(@head) < head_radius)
}

// On the ground, a tip stays where it is until its bristle is taut, so it cuts inside a turn. In
// the air the tips gather to a point under the head, which leaves no hole in the middle of a dab.
fn Brush.trail_bristles(edit self) {
  spread = @spread()
  for edit bristle in @bristles {
    root = @head + bristle.root * spread
    if not @is_down {
      bristle.tip = bristle.tip.toward(@head + bristle.root * 0.3, 0.5)
    }

    bristle.tip = root + (bristle.tip - root).limited_to(bristle.length)
  }
}

// How far along a bristle it meets the ground, from its root to its tip.
const contacts = [0.2, 0.36, 0.52, 0.68, 0.84, 1.0]

// The cells under the wet bristles, once for each touch. `fullness` runs from 0 to 1.
pub fn Brush.touches(self, fullness: F64) -> List<Cell> {
  claim if not @is_down { result.is_empty() }

  var cells = List<Cell>()
  if not @is_down { return cells }
  spread = @spread()
  for bristle in @bristles {
    if fullness < bristle.thirst { continue }
    root = @head + bristle.root * spread
    for share in contacts {
      if grid.cell_at(root.toward(bristle.tip, share)) is some(cell) { cells.push(cell) }
    }
  }

  cells
}
