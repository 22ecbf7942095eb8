// A stone 40 units square, whose left edge is at x.
fn stone_at(x: Int) -> Slab { Slab { column: x / 4, row: 85, columns: 10, rows: 10 } }

fn wall() -> Shadow {
  :solid([at(0.0, 0.0), at(100.0, 0.0), at(100.0, 720.0), at(0.0, 720.0)])
}

test "a stone has the share of the sun that a wall leaves it" {
  light = Light { strength: 80, shadows: [wall()] }
  expect light.clear_sun_on(stone_at(0)) == 8
  expect light.clear_sun_on(stone_at(80)) == 44
  expect light.clear_sun_on(stone_at(100)) == 80
}

test "where shadows overlap, the deeper one counts" {
  light = Light { strength: 100, shadows: [wall(), :leafy(at(100.0, 360.0), 100.0)] }
  expect light.clear_sun_on(stone_at(40)) == 10
  expect light.clear_sun_on(stone_at(120)) == 18
  expect light.clear_sun_on(stone_at(240)) == 100
}

test "the cloud reaches a stone, leaves it and comes round again" {
  sun_after = [0.0, 20.0, 40.0, 92.0].map(seconds => under_cloud(100, stone_at(460), seconds))
  expect sun_after == [100, 15, 100, 15]
}

test "a shadow's edge counts as much across a stone as down it" {
  roof = Shadow.solid([at(0.0, 0.0), at(960.0, 0.0), at(960.0, 350.0), at(0.0, 350.0)])

  // The stone runs from 340 to 380, so a quarter of it is in the shade.
  expect Light { strength: 80, shadows: [roof] }.clear_sun_on(stone_at(400)) == 62
}

test "a tree's shade reaches as far as its radius" {
  light = Light { strength: 100, shadows: [:leafy(at(0.0, 360.0), 400.0)] }
  expect [360, 380, 400].map(x => light.clear_sun_on(stone_at(x))) == [18, 59, 100]
}
