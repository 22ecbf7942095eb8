import ./design
import ./vector { at }

fn hold(edit brush: Brush, target: Vector, ticks: Int, is_pressing: Bool = true) {
  for _ in 0..ticks { brush.follow(Hand { target, is_pressing }) }
}

fn landed_at(place: Vector) -> Brush {
  var brush = Brush(place)
  hold(edit brush, place, 1)
  brush
}

// The longest bristle, which is in the middle of the head.
fn point_of(brush: Brush) -> Vector { brush.bristles[bristle_count - 1].tip }

test "the bristles trail behind a stroke, and hang under the head once it's lifted" {
  var brush = landed_at(at(100.0, 300.0))
  hold(edit brush, at(400.0, 300.0), 90)
  expect brush.head.distance_to(at(400.0, 300.0)) < 1.0

  // That bristle is 54 long and rooted 2 ahead of the center, and the head skids 2.5 past its goal.
  expect point_of(brush).distance_to(at(350.5, 300.0)) < 1.0
  hold(edit brush, at(400.0, 300.0), 20, is_pressing: false)
  expect point_of(brush).distance_to(brush.head) < 4.0
}

test "the bristles cut inside a turn" {
  center = at(400.0, 300.0)
  var brush = landed_at(center + at(90.0, 0.0))
  for step in 0..600 {
    hold(edit brush, center + Vector.polar(F64(step) / 60.0, 90.0), 1)
  }

  // A line 54 long that's pulled round a circle of radius 90 runs round one of radius 72.
  expect brush.head.distance_to(center).is_near(90.0, 1.0)
  expect point_of(brush).distance_to(center).is_near(72.0, 3.0)
}

test "a brush that's pressed from far away lands only when it arrives" {
  var brush = Brush(at(100.0, 100.0))
  hold(edit brush, at(800.0, 100.0), 30)
  expect brush.touches(1.0).is_empty()
  hold(edit brush, at(800.0, 100.0), 30)
  expect brush.touches(1.0).size == 540
}

test "fewer bristles mark the ground as the brush runs low, but some always do" {
  brush = landed_at(at(100.0, 100.0))
  expect [0.18, 0.1, 0.0].map(fullness => brush.touches(fullness).size) == [540, 324, 108]
}

test "the head stays in the courtyard, and never jumps" (moves: List<(i16, i16, Bool)>) {
  var brush = Brush(at(100.0, 100.0))
  for (x, y, is_pressing) in moves {
    for _ in 0..10 {
      before = brush.head
      brush.follow(Hand { target: at(F64(x), F64(y)), is_pressing })
      expect grid.cell_at(brush.head) is not none
      expect brush.head.distance_to(before) < 16.0
    }
  }
}

test "a brush lands behind a finger that comes down already moving fast" {
  var brush = Brush(at(100.0, 300.0))
  for step in 0..45 { hold(edit brush, at(200.0 + F64(step) * 10.0, 300.0), 1) }
  expect brush.is_down
}

test "a tap near the brush leaves no trail from where it was" {
  goal = at(100.0 + each(40.0, 72.0, 85.0, 300.0), 300.0)
  var brush = Brush(at(100.0, 300.0))
  while not brush.is_down { hold(edit brush, goal, 1) }
  expect brush.head.distance_to(goal) < 4.0
}

test "the brush touches the ground from its head to the tips of its trailing bristles" {
  var brush = landed_at(at(100.0, 300.0))
  hold(edit brush, at(400.0, 300.0), 90)
  touched = brush.touches(1.0)
  for x in 352..412 by 4 {
    expect touched.any(cell => grid.cell_at(at(F64(x), 301.0)) == cell)
  }

  for bristle in brush.bristles {
    expect touched.any(cell => grid.cell_at(bristle.tip) == cell)
  }
}

test "bristles that hang over the edge touch nothing" {
  (x, y) = each((0.0, 360.0), (959.0, 360.0), (480.0, 0.0), (480.0, 719.0))
  expect 240 < landed_at(at(x, y)).touches(1.0).size < 320
}

// The head is 22 in radius when it's splayed, a bristle is up to 54 long, and a cell reaches 3 from
// its center.
test "the brush touches nothing that's out of its reach" (moves: List<(i16, i16, Bool)>) {
  var brush = Brush(at(10.0, 10.0))
  for (x, y, is_pressing) in [(i16(0), i16(0), true)] + moves {
    hold(edit brush, at(F64(x), F64(y)), 25, is_pressing: is_pressing)
    for cell in brush.touches(1.0) { expect grid.center_of(cell).distance_to(brush.head) < 79.0 }
  }
}

type Across = Int where 0 <= it < 960
type Down = Int where 0 <= it < 720

// A move lasts for up to 31 ticks, so the press may come while the brush is still flying. The head
// skids a little as it stops, so the dot may reach two cells beyond a chalk stroke's edge.
test "a press that's held still wets only a dot, wherever the brush was" (
  moves: List<(Across, Down, u8, Bool)>,
  goal: (Across, Down),
) {
  var brush = Brush(at(100.0, 100.0))
  for (x, y, ticks, is_pressing) in moves {
    hold(edit brush, at(F64(x), F64(y)), ticks % 32, is_pressing: is_pressing)
  }

  target = at(F64(goal.0), F64(goal.1))
  hold(edit brush, copy brush.head, 1, is_pressing: false)
  for _ in 0..100 {
    hold(edit brush, target, 1)
    for cell in brush.touches(1.0) {
      expect grid.center_of(cell).distance_to(target) < design.half_width + 2.0 * grid.cell_size
    }
  }

  expect brush.is_down
}

test "a brush that's pressed again at once waits for its bristles to gather" {
  var brush = landed_at(at(100.0, 300.0))
  hold(edit brush, at(400.0, 300.0), 90)
  hold(edit brush, at(400.0, 300.0), 1, is_pressing: false)
  while not brush.is_down { hold(edit brush, at(400.0, 300.0), 1) }
  expect point_of(brush).distance_to(brush.head) < head_radius
}

test "a hand that's dragged at any pace lands the brush soon, even if its moves come in bursts" {
  ticks_apart = each(1, 2, 4)
  for speed in 0..=600 by 5 {
    for head_start in [0.0, 20.0, 100.0] {
      var brush = Brush(at(100.0, 300.0))
      for burst in 0..32 / ticks_apart {
        gone = F64(burst * ticks_apart * speed) / 60.0
        hold(edit brush, at(100.0 + head_start + gone, 300.0), ticks_apart)
      }

      expect brush.is_down
    }
  }
}
