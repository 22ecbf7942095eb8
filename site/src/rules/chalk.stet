// The chalk in the player's hand, which turns the hand's path into strokes of a few straight legs.
import ./brush { Hand }
import ./chalking { Chalking }
import ./spot { Spot }

// A leg goes on for as long as it stays within this many units of the hand's path.
const leeway = 1

// `passed` is the hand's path along the last leg. Chalk that's `held` is pressed down, but its
// stroke has been refused, has run out or has been undone.
type Contact = lifted | drawing(passed: List<Spot>) | held

pub type Chalk { pub readonly chalking: Chalking = Chalking(), contact: Contact = :lifted }
  claim @contact is not :drawing(_) or @chalking.strokes.size > 0

pub fn Chalk.new() -> Chalk { Chalk {} }

// Goes on from strokes that have been chalked already.
pub fn Chalk.after(chalking: Chalking) -> Chalk { Chalk { chalking } }

pub fn Chalk.follow(edit self, hand: Hand) {
  // The hand never takes a stroke away, or changes any but the last.
  claim @chalking.strokes.size >= old @chalking.strokes.size
  claim every number in 0..old @chalking.strokes.size - 1 {
    @chalking.strokes[number] == old @chalking.strokes[number]
  }

  claim if not hand.is_pressing { @chalking == old @chalking }

  spot = Spot.nearest(hand.target)
  @contact = match @contact {
    _ if not hand.is_pressing => :lifted
    :lifted => if @chalking.begin(spot) { :drawing([spot]) } else { :held }
    :drawing(passed) => drag(edit @chalking, passed, spot)
    :held => :held
  }
}

fn drag(edit chalking: Chalking, take passed: List<Spot>, spot: Spot) -> Contact {
  (corner, end) = chalking.last_leg()
  is_straight_on = corner.length_to(spot) >= corner.length_to(end)
    and passed.all(earlier => earlier.is_within(leeway, corner, spot))

  if not is_straight_on and chalking.turn() { passed.clear() }
  if not passed.has(spot) { passed.push(spot) }
  chalking.draw_to(spot)
  if chalking.units_left() > 0 { :drawing(passed) } else { :held }
}

pub fn Chalk.undo(edit self) {
  if @contact is :drawing(_) { @contact = :held }
  @chalking.undo()
}
