// The gardener paints a design's strokes in the order given, with the same brush and under the same
// rules as the player. That shows a newcomer how it's done, and shows the tests that it can be.
import ./brush { Hand, ticks_per_second }
import ./design { Stroke }
import ./reservoir { capacity }
import ./round { Round }

// In units a second.
const pace = 250.0

// At that pace, this much of a stroke empties the brush.
const reach = 1400.0

// The hand waits at the end of a stroke for as long as it would take to go this much further, so
// that the head can catch up.
const linger = 35.0

// The bristles trail the hand, so a stroke that's broken off is taken up this far back.
const overlap = 40.0

type Chore = dipping | approaching | painting(distance: F64)

// The gardener breaks off a stroke to refill a brush that's less full than `reserve`, and then
// takes it up at the distance `resume_at`.
pub type Gardener {
  strokes_left: List<Stroke>,
  reserve: F64,
  chore: Chore = :dipping,
  resume_at: F64 = 0.0,
  pub readonly ticks_rested: Int = 0,
}

pub fn Gardener.new(strokes: [Stroke], reserve: F64 = 0.0) -> Gardener {
  Gardener { strokes_left: strokes, reserve }
}

pub fn Gardener.is_done(self) -> Bool { @strokes_left.is_empty() }

// What the gardener does in the next tick.
pub fn Gardener.next_hand(edit self, round: Round) -> Hand {
  stroke = @strokes_left.first() else {
    @ticks_rested += 1
    return Hand { target: round.courtyard.bucket }
  }

  match @chore {
    :dipping => {
      if round.reservoir.water == capacity { @chore = :approaching }
      Hand { target: round.courtyard.bucket }
    }
    :approaching => {
      start = stroke.point_after(@resume_at)
      if round.brush.head.distance_to(start) < 4.0 { @chore = :painting(@resume_at) }
      Hand { target: start }
    }
    :painting(distance) => {
      target = stroke.point_after(distance)
      @chore = :painting(distance + pace / F64(ticks_per_second))
      if distance > stroke.length() + linger {
        @finish_stroke(round.fullness() - @reserve)
      } else if distance < stroke.length() and round.fullness() < @reserve {
        @resume_at = max(0.0, distance - overlap)
        @chore = :dipping
      }

      Hand { target, is_pressing: true }
    }
  }
}

fn Gardener.finish_stroke(edit self, spare: F64) {
  @strokes_left.remove(0)
  @resume_at = 0.0
  next = @strokes_left.first() else return
  @chore = if next.length() + linger > spare * reach { :dipping } else { :approaching }
}
