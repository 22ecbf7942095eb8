import ./drying { dryings_per_second }

// The even cells are a stone in full sun, and the odd ones are a stone in deep shade.
fn striped() -> Paving {
  Paving(List.filled_by(cell_count, cell => cell % 2), [100, 10])
}

fn dry_for(edit paving: Paving, seconds: Int) {
  for _ in 0..seconds * dryings_per_second { paving.dry() }
}

test "of two equal marks side by side, the one on the sunny stone goes first" {
  var paving = striped()
  paving.wet(0, 100_000)
  paving.wet(1, 100_000)
  dry_for(edit paving, 7)
  expect 0 < paving.water[0] < paving.water[1]
  dry_for(edit paving, 1)
  expect paving.water[0] == 0 and paving.water[1] > 0
}

test "a mark lasts longer once shade reaches its stone" {
  var paving = striped()
  paving.wet(0, 100_000)
  paving.set_sun([10, 10])
  dry_for(edit paving, 8)
  expect paving.water[0] > 0
}
