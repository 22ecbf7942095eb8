# Reviews

## 2027-01-09, at aa19d7f

I drove the built site in Chromium, with a mouse, keys and emulated touch. "The line" is a drag from (300, 360) to (700, 360) in Circle. Each link goes after the page's address.

These were right:
- Design sizes and scores in four courtyards, against a separate count of the cells. An empty brush, drying, and a drag that leaves the courtyard.
- Touching up, renaming and reloading, the album in four phone windows, two tabs, and full storage.
- Names typed by an input method or with broken characters, shortcuts in the name's field and in dialogs, and malformed links.
- One character missing from the saved designs, at 27 places. No other design or photograph was lost.
- Twelve of the largest designs with every cell wet, in a damaged text. Loading, opening the album and "Paint it" took 4 to 7 seconds each.
- Killing the browser. All that had been saved before the kill came back.

### Bugs

**1. A link's design is lost if it's the first thing opened after the browser was killed.**
- Input: in a new profile, chalk the line as "Mine", and press "Paint it". Wait 7 seconds, paint it, and take a photograph. After 5 or 30 seconds, kill the browser's processes with SIGKILL. Start it with the same profile, go straight to `#circle.RnJpZW5k.wlH021H0.c739b698`, paint that design, and take a photograph.
- Right answer: the album has "Friend" with its photograph, and "Mine". README.md and Help say that opening a link keeps its design, and there's room for eleven more.
- What it did: the round began, but the photograph, which scored 1,085, wasn't kept. After a reload the album had only "Mine". The link had been taken off the address. The only sign was "It isn't in your album." in the panel's description.
- It happened in all five such runs. It didn't after a clean exit, after a kill 90 seconds on, or when the page was opened without the link first. Nor did it without the 7 seconds' wait, when the browser had already written the photograph to disk.

**2. Of several links that open together, only one may be kept.**
- Input: with one design kept, load these in three tabs at once, as opening a folder of bookmarks would: `#circle.TDA.wlDI21DI.46a616d3`, `#circle.TDE.wlEs21Es.b0972dd8` and `#circle.TDI.wlGQ21GQ.bb34335f`.
- Right answer: four designs, for the same reason.
- What it did: the album had two, in all eight runs. The other tabs said "It isn't in your album.", and their links had been taken off the address. With the tabs 20 or 50 ms apart, one or two were lost in all four runs. At 100 ms or more, none was.

**3. A double click on "Touch up" chalks a dot.** This one is small, since the dot shows and "Undo" removes it.
- Input: at 1366 by 800, keep the line, open the album, press "My designs", and click "Touch up" twice, 150 ms apart. A double tap at 844 by 390 does it too.
- Right answer: 1,312 cells and "4,600 units, 39 strokes", as in the ticket's first case. The player hasn't aimed at the courtyard.
- What it did: 1,416 cells and 38 strokes, with a dot where the button had been. Someone who only mends the name would save that too.

### For the owner to decide

Each of these follows a decision or a gap that README.md names. I saw them all.

1. **Should a mended name reach a friend who has the design already?** Open the link for "Lien", `#circle.TGllbg.wlFo21Fo.48e692f5`, and then its new link, `#circle.TGluZQ.wlFo21Fo.2e131dbe`, which says "Line". The round and the page are still "Lien". The ticket wants the new name "for anyone who opens its new link". But its first case wants an old link to leave a kept name alone, and a link doesn't say which is newer.
2. **Should touching up be able to cost a three-star photograph?** Photograph the line at 1,084. Touch it up, undo it, and chalk it 60 units lower. The page now scores −1,084. A photograph of one dab, at 83, replaces it as "Your best here". Putting the old stroke back then gives −83, and the first photograph is gone for good, with no warning.
3. **May a sleeping tab overwrite another page?** Touch up the line and add a dot, and freeze that tab. In another, delete the page, open a friend's link with the same cells, and photograph it. Wake the first tab, and press "Paint it". The friend's design is replaced, and its photograph now belongs to the touched-up one. The ticket says that touching up "never changes another page". A tab that was only hidden kept both.
4. **Should a round follow its design when another tab touches it up?** It doesn't, so its three-star photograph wasn't kept. The photograph's dialog didn't say so, though the panel behind it said "It isn't in your album." And with twelve kept, if two tabs change one design's strokes, the later result gets "Not kept".
5. **Should a full name refuse a letter?** In the 24 characters of "The neigbrs come to see!", typing the missing "h" drops the "!" from the end.
6. **Should the name's field be in view on a small phone?** At 320 by 480 it's below the first screen after "Touch up", and so is the heading. Mending a name is the ticket's first reason for the button.
