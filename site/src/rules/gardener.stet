// The gardener paints a design's strokes in the order given, with the same brush and under the same
// rules as the player. That shows a newcomer how it's done, and shows the tests that it can be.
import ./brush { Hand, ticks_per_second }
import ./design { Stroke }
import ./reservoir { capacity }
import ./round { Round }

// In units a second.
const pace = 250.0

// At that pace, this much of a stroke empties the brush.
const reach = 1400.0

// The hand waits at the end of a stroke for as long as it would take to go this much further, so
// that the head can catch up.
const linger = 35.0

type Chore = dipping | approaching | painting(distance: F64)

pub type Gardener {
  strokes_left: List<Stroke>,
  chore: Chore = :dipping,
  pub readonly ticks_rested: Int = 0,
}

pub fn Gardener.new(strokes: [Stroke]) -> Gardener { Gardener { strokes_left: strokes } }

pub fn Gardener.is_done(self) -> Bool { @strokes_left.is_empty() }

// What the gardener does in the next tick.
pub fn Gardener.next_hand(edit self, round: Round) -> Hand {
  stroke = @strokes_left.first() else {
    @ticks_rested += 1
    return Hand { target: round.courtyard.bucket }
  }

  match @chore {
    :dipping => {
      if round.reservoir.water == capacity { @chore = :approaching }
      Hand { target: round.courtyard.bucket }
    }
    :approaching => {
      start = stroke.points[0]
      if round.brush.head.distance_to(start) < 4.0 { @chore = :painting(0.0) }
      Hand { target: start }
    }
    :painting(distance) => {
      target = stroke.point_after(distance)
      @chore = :painting(distance + pace / F64(ticks_per_second))
      if distance > stroke.length() + linger { @finish_stroke(round.fullness()) }
      Hand { target, is_pressing: true }
    }
  }
}

fn Gardener.finish_stroke(edit self, fullness: F64) {
  @strokes_left.remove(0)
  next = @strokes_left.first() else return
  @chore = if next.length() + linger > fullness * reach { :dipping } else { :approaching }
}
