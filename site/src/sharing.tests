// Opening and copying links.
import test_tabs { BrowserTab, css, open_tab }
import ./player {
  address_of, canvas, cells_chalked, chalk, copied_part, dab, download_by, figures_in,
  open_chalking, open_design, open_game, pages_in, paint_line, title_of,
}
import ./rules/drags { designed, line_at }

with test_tabs

const refusal = "That link couldn't be read."

test "a link begins a round of its design, which is scored, titled and saved as any other" {
  set_time_limit(120s)
  tab = open_design(line_at(360, name: "Pram 永 <b>"))
  expect title_of(tab) == "Pram 永 <b>" and figures_in(tab, ".total") == [0, 1312]
  expect tab.address() == "/" and not tab.is_visible(refusal)
  expect tab.count(css(".picker [aria-pressed=true]")) == 0
  paint_line(tab, 360.0)
  tab.click("Take the photograph")
  expect tab.name_of(css("dialog .stars")) == "3 of 3 stars"
  expect tab.texts(css("figcaption")) == ["Pram 永 <b>"]
  expect download_by(tab, "Save the picture").name == "courtyard-pram-永-b.png"
}

test "a link works if a program has escaped its ~, and leaves the keys with the brush" {
  address = address_of(designed("Two", [[(300, 360), (700, 360)], [(500, 200)]]))
  tab = open_tab(address.replace("~", "%7E"))
  expect figures_in(tab, ".total") == [0, 1424] and tab.is_focused(canvas())
}

test "a link works in a tab that has the game open, and again" {
  tab = open_game()
  for _ in 0..2 {
    tab.click("Fish")
    tab.click("Help")
    tab.visit(address_of(line_at(360)))
    expect title_of(tab) == "Line" and tab.count(css("dialog")) == 0
  }
}

fn saved_texts(tab: BrowserTab) -> List<Text?> {
  tab.stored_keys(:unsent).map(key => tab.stored(:unsent, key))
    + tab.stored_keys(:local).map(key => tab.stored(:local, key))
}

test "a damaged link is refused, changes nothing that's saved, and leaves a game to play" {
  set_time_limit(120s)
  saved = saved_texts(open_design(line_at(200)))
  good = address_of(line_at(360))
  tab = open_tab(
    each(
      "{good[..good.size - 1]}",
      "/#x{good[3..]}",
      "{good[..20]}%{good[21..]}",
      "{good[..20]}#{good[21..]}",
      "/#{"A".repeat(100_000)}",
    )
  )

  tab.set_frame_rate(5)
  expect tab.is_visible(refusal) and saved_texts(tab) == saved
  tab.click("Take the brush")
  dab(tab, 285.0, 360.0)
  expect title_of(tab) == "Circle 6:30" and figures_in(tab, ".sum")[0] > 60
  tab.click("Fish")
  expect not tab.is_visible(refusal)
}

test "a copied link gives a friend the same design, and its maker no second page" {
  set_time_limit(120s)
  maker = open_chalking()
  chalk(maker, [(300, 360), (700, 360)])
  maker.type("Name", "Pram 永 <b>")
  maker.click("Paint it")
  dab(maker, 500.0, 360.0)
  maker.click("Take the photograph")
  maker.click("Copy link")
  address = "/{copied_part(maker)}"
  expect address == address_of(line_at(360, name: "Pram 永 <b>"))
  for (browser, photographs) in [("friend", 0), ("tab", 1)] {
    tab = open_tab(address, browser: browser)
    expect title_of(tab) == "Pram 永 <b>" and figures_in(tab, ".total") == [0, 1312]
    tab.click("Album")
    expect tab.count(css(".my-designs li")) == 1
    expect tab.count(css(".my-designs canvas")) == photographs
    tab.click("Copy link to Pram 永 <b>")
    expect "/{copied_part(tab)}" == address
  }
}

test "forty strokes that use all the chalk, with the longest name, have a short link that works" {
  set_time_limit(180s)
  maker = open_chalking()
  for stroke in 0..40 {
    (x, y) = (220 + stroke % 8 * 90, 80 + stroke / 8 * 110)
    chalk(maker, [(x, y), (x + 60, y + 20), (x, y + if stroke < 39 { 40 } else { 200 })])
  }

  expect figures_in(maker, ".chalk dd") == [0, 0]
  cells = cells_chalked(maker)
  maker.type("Name", "永".repeat(24))
  for button in ["Paint it", "Take the photograph", "Copy link"] { maker.click(button) }
  friend = open_tab("/{copied_part(maker)}", browser: "friend")
  expect copied_part(maker).size <= 2000
  expect title_of(friend) == "永".repeat(24) and figures_in(friend, ".total") == [0, cells]
}

data Refusing {}

Refusing is Copier {
  fn write(self, _text: Str) -> Copier.write { :refused }
}

test "the link is shown if the browser won't copy it" with Copier = Refusing {} {
  own = line_at(360)
  tab = open_design(own)
  (dialog, button) = each(("Take the photograph", "Copy link"), ("Album", "Copy link to Line"))
  tab.click(dialog)
  tab.click(button)
  field = css(".shown-link input")
  expect tab.value(field).ends_with(address_of(own)) and tab.is_focused(field)
  expect not tab.is_visible("Link copied.")
}

const line_link = "#circle.TGluZQ.wlFo21Fo.2e131dbe"

test "the README's link begins a round of Line, which is kept with no photograph of dry stones" {
  tab = open_tab("/{line_link}")
  expect title_of(tab) == "Line" and figures_in(tab, ".total") == [0, 1312]
  tab.click("Take the photograph")
  expect tab.is_visible("Only dry stones")
  for words in ["Your best here", "isn't in your album"] {
    expect not tab.has_text(css("dialog"), words)
  }

  tab.reload()
  expect pages_in(tab) == ["Line"]
}

test "a query stays on the address when its link is taken off, and is in a copied link" {
  address = "/?from=friend{line_link}"
  tab = open_tab(address)
  expect title_of(tab) == "Line" and tab.address() == "/?from=friend"
  for button in ["Album", "Copy link to Line"] { tab.click(button) }
  [_, "", _, copied] = (tab.copied() else "").split('/').list() else panic("it's a whole address")
  expect "/{copied}" == address
}
