// The courtyards that there are to paint in, through one summer's day.
import ./courtyard { Courtyard }
import ./design { Design, Stroke, arc }
import ./light { Light, Shadow }
import ./masonry
import ./vector { Vector, at }

pub table Place | title: Str | hour: Str {
  circle        | "Circle"   | "7 am"
}

pub table Place.advice(self) -> Str {
  :circle => "One brushful is enough. Begin in the shade of the wall, and end in the sun."
}

pub fn Place.courtyard(self) -> Courtyard {
  Courtyard {
    slabs: masonry.lay(Int(self)),
    light: @light(),
    bucket: @bucket(),
    design: Design(@strokes()),
  }
}

table Place.bucket(self) -> Vector { :circle => at(150.0, 600.0) }

fn Place.light(self) -> Light {
  match self {
    :circle => Light {
      strength: 85,
      shadows: [
        solid([(0.0, 0.0), (470.0, 0.0), (330.0, 720.0), (0.0, 720.0)]),
        :leafy(at(930.0, 30.0), 190.0),
      ],
    }
  }
}

fn solid(corners: [(F64, F64)]) -> Shadow { :solid(corners.map(((x, y)) => at(x, y))) }

fn Place.strokes(self) -> List<Stroke> {
  match self {
    :circle => [arc(at(500.0, 360.0), 230.0, 115.0, 450.0)]
  }
}
