import ./design { curve }

// A dot on the corner of four cells. Each quarter of it has rows of 6, 6, 5, 5, 4 and 2 cells.
fn dot() -> Design { Design([curve([(40, 40), (40, 40)])]) }

fn bare_paving() -> Paving { Paving(List.filled(cell_count, 0), [100]) }

test "a trace counts as much as a puddle, and each spill takes one away" {
  var paving = bare_paving()
  for (cell, amount) in [(2410, 1), (2411, 9_000_000), (2412, 50), (0, 1), (43_199, 70_000)] {
    paving.wet(cell, amount)
  }

  tally = Photo.of(paving).tally(dot())
  expect tally == Tally { hits: 3, spills: 2, design_size: 112 }
  expect tally.score() == 1
}

test "a photograph keeps a mark that has since dried" {
  var paving = bare_paving()
  paving.wet(2410, 1)
  photo = Photo.of(paving)
  paving.dry()
  expect photo.tally(dot()).score() == 1
  expect Photo.of(paving).tally(dot()).score() == 0
}

test "each star is earned at its percentage, and not a cell before" {
  stars = [0, 300, 301, 500, 501, 700, 701, 1001].map(score => {
    Tally { hits: score + 50, spills: 50, design_size: 1001 }.stars()
  })

  expect stars == [0, 0, 1, 1, 2, 2, 3, 3]
  expect Tally { hits: 900, spills: 2000, design_size: 1001 }.stars() == 0
}
