// Chalking by hand, for the rules' tests.
import ./brush { Hand }
import ./chalk { Chalk }
import ./chalking { Chalking }
import ./own_design { OwnDesign }
import ./places { Place }
import ./spot { Spot }
import ./vector { at }

// The pointer is heard at each of these places, and then lifts.
pub fn drag_through(edit chalk: Chalk, places: [(Int, Int)]) {
  for (x, y) in places {
    chalk.follow(Hand { target: at(F64(x), F64(y)), is_pressing: true })
  }

  chalk.follow(Hand { target: at(0.0, 0.0) })
}

pub fn chalked(drags: [List<(Int, Int)>]) -> Chalking {
  var chalk = Chalk()
  for places in drags { drag_through(edit chalk, places) }
  chalk.chalking
}

// A drag as it's made up by a test: where it begins, and each move, which `stride` scales.
pub data Scribble { from: Spot, moves: List<(i8, i8)>, stride: u8 }

pub fn scribbled(scribbles: [Scribble]) -> Chalking {
  chalked(scribbles.map(scribble => {
    var places: List<(Int, Int)> = [(scribble.from.x, scribble.from.y)]
    for (dx, dy) in scribble.moves {
      (x, y) = places[places.size - 1]
      places.push((x + Int(dx) * scribble.stride / 64, y + Int(dy) * scribble.stride / 64))
    }

    places
  }))
}

pub fn designed(name: Str, drags: [List<(Int, Int)>], place: Place = :circle) -> OwnDesign {
  OwnDesign.named(place, name, chalked(drags)) else panic("that's too few cells")
}

// A level line, 400 units long.
pub fn line_at(y: Int, name: Str = "Line", place: Place = :circle) -> OwnDesign {
  designed(name, [[(300, y), (700, y)]], place: place)
}

// Such a line, and a dot at (500, 200).
pub fn dotted(y: Int, name: Str = "Dotted", place: Place = :circle) -> OwnDesign {
  designed(name, [[(300, y), (700, y)], [(500, 200)]], place: place)
}

// Lines to fill an album with. "No 0" is at 100, and each lies 8 below the one before.
pub fn numbered(count: Int) -> List<OwnDesign> {
  List.filled_by(count, n => line_at(100 + 8 * n, name: "No {n}"))
}
