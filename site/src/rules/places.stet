// The courtyards that there are to paint in. They run through one summer morning, to noon.
import json { Json }
import ./courtyard { Courtyard }
import ./design { Design, Stroke }
import ./drying { Sun }
import ./figures
import ./light { Light, Shadow }
import ./masonry
import ./vector { Vector, at }

pub table Place | title: Str  | hour: Str | sun: Sun | bucket: Vector {
  circle        | "Circle"    | "6:30"    | 80       | at(150.0, 600.0)
  fish          | "Fish"      | "7:15"    | 84       | at(600.0, 630.0)
  tea           | "Tea"       | "8:00"    | 88       | at(130.0, 450.0)
  cat           | "Cat"       | "8:45"    | 90       | at(130.0, 590.0)
  boat          | "Boat"      | "9:30"    | 93       | at(130.0, 250.0)
  umbrella      | "Umbrella"  | "10:15"   | 100      | at(840.0, 620.0)
  butterfly     | "Butterfly" | "11:00"   | 97       | at(480.0, 662.0)
  forever       | "Forever"   | "12:00"   | 100      | at(110.0, 120.0)
}

pub Place is Json

pub table Place.advice(self) -> Str {
  :circle    => "One brushful will do, if you keep moving. Begin in the shade and end in the sun."
  :fish      => "This takes more than one brushful. Begin with the tail, which lies under the tree."
  :tea       => "The cup is under the awning, and the steam is in the sun. Steam never lasts."
  :cat       => "The bristles cut every corner, so lead the brush past the tips of the ears."
  :boat      => "Washing hangs over the hull. Fill the brush before you raise the sails."
  :umbrella  => "There's no shade here but the cloud's. Watch where it's going."
  :butterfly => "Three wings lie under the trees. Go slowly wherever the sun gets through."
  :forever   => "This character means “forever”. It's noon, there's one parasol, and the bucket is far off."
}

pub fn Place.next(self) -> Place? { Place.all.get(Int(self) + 1) }

pub fn Place.courtyard(self) -> Courtyard {
  claim identical(result.design, @design()) and identical(result.bucket, @bucket)
  claim result.light.strength == @sun

  @courtyard_with(@design())
}

// The same stones, light and bucket, with any design on them.
pub fn Place.courtyard_with(self, design: Design) -> Courtyard {
  light = Light { strength: @sun, shadows: @shadows(), has_cloud: self == :umbrella }
  Courtyard(masonry.lay(Int(self)), light, @bucket, design)
}

pub fn Place.design(self) -> Design { Design(@strokes()) }

pub table Place.strokes(self) -> List<Stroke> {
  :circle    => figures.circle()
  :fish      => figures.fish()
  :tea       => figures.tea()
  :cat       => figures.cat()
  :boat      => figures.boat()
  :umbrella  => figures.umbrella()
  :butterfly => figures.butterfly()
  :forever   => figures.forever()
}

table Place.shadows(self) -> List<Shadow> {
  :circle    => [solid([(0, 0), (470, 0), (330, 720), (0, 720)]), tree(930, 30, 190)]
  :fish      => [tree(880, 170, 330), tree(720, 560, 230), solid([(0, 0), (90, 0), (40, 720), (0, 720)])]
  :tea       => [awning(), tree(940, 20, 170)]
  :cat       => [roof(), tree(10, 20, 170)]
  :boat      => washing() + [tree(950, 40, 160)]
  :umbrella  => []
  :butterfly => [tree(170, 190, 300), tree(300, 540, 190), tree(680, 580, 185)]
  :forever   => [parasol(at(330.0, 470.0), 215.0), tree(960, 0, 130)]
}

fn solid(corners: [(Int, Int)]) -> Shadow { :solid(corners.map(((x, y)) => at(F64(x), F64(y)))) }

fn tree(x: Int, y: Int, radius: Int) -> Shadow { :leafy(at(F64(x), F64(y)), F64(radius)) }

// A gable, with a chimney.
fn roof() -> Shadow {
  chimney = [(715, 335), (725, 235), (815, 235), (805, 360)]
  solid([(0, 430), (480, 270)] + chimney + [(960, 400), (960, 720), (0, 720)])
}

// An awning has a scalloped edge.
fn awning() -> Shadow {
  edge = List.filled_by(121, step => {
    x = F64(step) * 8.0
    at(x, 420.0 - x * 0.06 - 22.0 * (x / 26.0).sin().abs())
  })

  :solid(edge + [at(960.0, 720.0), at(0.0, 720.0)])
}

// Three sheets on a line.
fn washing() -> List<Shadow> {
  [
    solid([(0, 446), (960, 466), (960, 471), (0, 451)]),
    solid([(120, 450), (340, 455), (320, 690), (205, 675), (95, 685)]),
    solid([(375, 455), (590, 460), (575, 670), (470, 680), (352, 662)]),
    solid([(625, 460), (830, 465), (812, 700), (700, 684), (604, 692)]),
  ]
}

fn parasol(center: Vector, radius: F64) -> Shadow {
  :solid(List.filled_by(8, rib => center + Vector.polar(F64(rib * 45 + 10).to_radians(), radius)))
}
