// A link's design waits in the inbox until it joins the others, whatever happens meanwhile.
import random
import test_tabs { css }
import ./player {
  address_of, begin_touch_up, chalk, delete_design, figures_in, open_design, pages_in, title_of,
}
import ./rules/drags { line_at, numbered }
import ./stored { designs_key, open_with, saved_in, store_designs }

with test_tabs

test "links and a chalked design get their pages in the order that they came" {
  set_time_limit(120s)
  tab = open_design(line_at(360))
  tab.visit("/#circle.RnJpZW5k.wlH021H0.c739b698")
  tab.click("Chalk your own")
  chalk(tab, [(300, 420), (700, 420)])
  tab.type("Name", "Mine")
  tab.click("Paint it")
  tab.visit("/#circle.TDA.wlDI21DI.46a616d3")
  tab.reload()
  expect pages_in(tab) == ["L0", "Mine", "Friend", "Line"]
}

test "a link that had no room doesn't take the room that's made later" {
  set_time_limit(120s)
  twelve = numbered(12)
  tab = open_with(twelve)
  tab.visit(address_of(line_at(360)))
  expect tab.has_text(css(".panel"), "Not kept: you already have 12 designs.")
  tab.reload()
  delete_design(tab, "No 0")
  tab.reload()
  expect pages_in(tab) == twelve[1..].reversed().map(own => own.name)
}

// The designs' text is put back after each link, as a crash's copy or another tab's save would do.
test "a link's design that had room stays until it's deleted, whatever its save met with" {
  set_time_limit(180s)
  lines = numbered(14)
  var dice = random.new(each(1..=4)), kept = lines[..9].list()
  tab = open_with(kept)
  for _ in 0..12 {
    own = lines[8 + dice.below(6)]
    if kept.has(own) and dice.below(2) == 0 {
      delete_design(tab, own.name)
      kept.retain(other => other != own)
    } else {
      before = saved_in(tab)
      if dice.below(2) == 0 { tab.visit(address_of(own)) } else { open_design(own).close() }
      tab.store(:unsent, designs_key, before)
      if not kept.has(own) and kept.size < 12 { kept.push(own) }
    }

    if dice.below(4) == 0 { tab.reload() }
    expect pages_in(tab) == kept.reversed().map(other => other.name)
  }
}

test "a link's design that's deleted stays deleted, even if the tab is reloaded at once" {
  tab = open_design(line_at(360))
  other = open_design(line_at(360, name: "Again"))
  expect title_of(other) == "Line"
  delete_design(tab, "Line")
  for _ in 0..2 {
    expect pages_in(tab) == [] and pages_in(other) == []
    tab.reload()
  }

  other.visit(address_of(line_at(360, name: "Again")))
  expect pages_in(tab) == ["Again"]
}

test "a link's design that's touched up has one page, until its link is opened again" {
  set_time_limit(120s)
  tab = open_design(line_at(360))
  begin_touch_up(tab, "Line")
  chalk(tab, [(500, 200)])
  tab.type("Name", "Dotted")
  tab.click("Paint it")
  tab.reload()
  expect pages_in(tab) == ["Dotted"]
  tab.visit(address_of(line_at(360)))
  expect figures_in(tab, ".total") == [0, 1312]
  tab.reload()
  expect pages_in(tab) == ["Line", "Dotted"]
}

test "a link whose design is only in a text that a crash has left behind is kept all the same" {
  tab = open_with(numbered(each(0, 11)) + [line_at(each(360, 500))])
  tab.visit(address_of(line_at(360, name: "Friend")))
  store_designs(tab, [])
  expect pages_in(tab) == ["Friend"]
}
