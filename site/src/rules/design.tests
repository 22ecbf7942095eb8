import math { pi }

test "a ring covers the cells within half a stroke's width of its line, and no others" {
  center = at(480.0, 360.0)
  design = Design([arc(center, 200.0, 0.0, 360.0)])
  for cell, is_covered in design.covers {
    off_line = (grid.center_of(cell).distance_to(center) - 200.0).abs()

    // The line is a row of points, so the edge dips a little between them.
    if not off_line.is_near(half_width, 0.25) { expect is_covered == (off_line < half_width) }
  }

  area = 2.0 * pi * 200.0 * 46.0
  expect F64(design.size()).is_near(area / 16.0, 40.0)
}

test "a curve passes through its places" {
  stroke = curve([(0, 0), (100, 80), (200, 0)])
  expect stroke.points.first() == at(0.0, 0.0) and stroke.points.last() == at(200.0, 0.0)
  expect stroke.points.has(at(100.0, 80.0))
  expect curve([(0, 0), (300, 400)]).length().is_near(500.0, 0.001)
}

test "a stroke at the edge doesn't wrap round to the other side" {
  design = Design([curve([(0, 100), (0, 200)])])
  expect design.size() > 0
  for cell, is_covered in design.covers { expect not is_covered or cell % columns < 6 }
}

test "a place along a stroke is measured round its corners" {
  stroke = lines([(0, 0), (100, 0), (100, 50)])
  expect stroke.point_after(120.0).distance_to(at(100.0, 20.0)) < 0.001
  expect stroke.point_after(500.0) == at(100.0, 50.0)
  expect stroke.mirrored(300.0).point_after(500.0) == at(500.0, 50.0)
}
