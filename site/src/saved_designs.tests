import ./rules/drags { line_at }
import ./rules/folio { Page }
import ./stored { designs_text }

test "a sound text leaves no salvaged page behind" {
  expect salvage_or_empty(designs_text([Page { own: line_at(360) }])) == Folio()
}
