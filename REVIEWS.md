# Reviews

## 2027-01-09, at aa19d7f

I drove the built site in Chromium, with a mouse, keys and emulated touch. "The line" is a drag from (300, 360) to (700, 360) in Circle. Each link goes after the page's address.

These were right:
- Design sizes and scores in four courtyards, against a separate count of the cells. An empty brush, drying, and a drag that leaves the courtyard.
- Touching up, renaming and reloading, the album in four phone windows, two tabs, and full storage.
- Names typed by an input method or with broken characters, shortcuts in the name's field and in dialogs, and malformed links.
- One character missing from the saved designs, at 27 places. No other design or photograph was lost.
- Twelve of the largest designs with every cell wet, in a damaged text. Loading, opening the album and "Paint it" took 4 to 7 seconds each.
- Killing the browser. All that had been saved before the kill came back.

### Bugs

**1. A link's design is lost if it's the first thing opened after the browser was killed.**
- Input: in a new profile, chalk the line as "Mine", and press "Paint it". Wait 7 seconds, paint it, and take a photograph. After 5 or 30 seconds, kill the browser's processes with SIGKILL. Start it with the same profile, go straight to `#circle.RnJpZW5k.wlH021H0.c739b698`, paint that design, and take a photograph.
- Right answer: the album has "Friend" with its photograph, and "Mine". README.md and Help say that opening a link keeps its design, and there's room for eleven more.
- What it did: the round began, but the photograph, which scored 1,085, wasn't kept. After a reload the album had only "Mine". The link had been taken off the address. The only sign was "It isn't in your album." in the panel's description.
- It happened in all five such runs. It didn't after a clean exit, after a kill 90 seconds on, or when the page was opened without the link first. Nor did it without the 7 seconds' wait, when the browser had already written the photograph to disk.

**2. Of several links that open together, only one may be kept.**
- Input: with one design kept, load these in three tabs at once, as opening a folder of bookmarks would: `#circle.TDA.wlDI21DI.46a616d3`, `#circle.TDE.wlEs21Es.b0972dd8` and `#circle.TDI.wlGQ21GQ.bb34335f`.
- Right answer: four designs, for the same reason.
- What it did: the album had two, in all eight runs. The other tabs said "It isn't in your album.", and their links had been taken off the address. With the tabs 20 or 50 ms apart, one or two were lost in all four runs. At 100 ms or more, none was.

**3. A double click on "Touch up" chalks a dot.** This one is small, since the dot shows and "Undo" removes it.
- Input: at 1366 by 800, keep the line, open the album, press "My designs", and click "Touch up" twice, 150 ms apart. A double tap at 844 by 390 does it too.
- Right answer: 1,312 cells and "4,600 units, 39 strokes", as in the ticket's first case. The player hasn't aimed at the courtyard.
- What it did: 1,416 cells and 38 strokes, with a dot where the button had been. Someone who only mends the name would save that too.

### For the owner to decide

Each of these follows a decision or a gap that README.md names. I saw them all.

1. **Should a mended name reach a friend who has the design already?** Open the link for "Lien", `#circle.TGllbg.wlFo21Fo.48e692f5`, and then its new link, `#circle.TGluZQ.wlFo21Fo.2e131dbe`, which says "Line". The round and the page are still "Lien". The ticket wants the new name "for anyone who opens its new link". But its first case wants an old link to leave a kept name alone, and a link doesn't say which is newer.
2. **Should touching up be able to cost a three-star photograph?** Photograph the line at 1,084. Touch it up, undo it, and chalk it 60 units lower. The page now scores −1,084. A photograph of one dab, at 83, replaces it as "Your best here". Putting the old stroke back then gives −83, and the first photograph is gone for good, with no warning.
3. **May a sleeping tab overwrite another page?** Touch up the line and add a dot, and freeze that tab. In another, delete the page, open a friend's link with the same cells, and photograph it. Wake the first tab, and press "Paint it". The friend's design is replaced, and its photograph now belongs to the touched-up one. The ticket says that touching up "never changes another page". A tab that was only hidden kept both.
4. **Should a round follow its design when another tab touches it up?** It doesn't, so its three-star photograph wasn't kept. The photograph's dialog didn't say so, though the panel behind it said "It isn't in your album." And with twelve kept, if two tabs change one design's strokes, the later result gets "Not kept".
5. **Should a full name refuse a letter?** In the 24 characters of "The neigbrs come to see!", typing the missing "h" drops the "!" from the end.
6. **Should the name's field be in view on a small phone?** At 320 by 480 it's below the first screen after "Touch up", and so is the heading. Mending a name is the ticket's first reason for the button.

## 2027-01-09, at 72c14c4

I drove the built site in Chromium again, and looked where the review above didn't. No code has changed since, so its bugs still stand. I found no new way to lose saved work, and no wrong score.

These were right:
- About 1,250 random steps in two tabs, taken in turn: links, chalking, touching up, deleting and reloading. After each, the saved designs matched a separate model.
- One character missing from the eight courtyards' album, at 21 places, and both saved texts cut short, doubled and swapped. Every whole page in its own text was found, and outlasted a save.
- Storage that the browser blocks, killing the browser after a delete or a touch-up, and coming Back to a touch-up after another tab had saved.
- Back and Forward after a link, the same link twice, and links with a query.
- Double clicks on the shutter, "Album", "Delete" and "Close" in six windows, and Enter held on the shutter.
- The courtyard, the shutter and chalking's buttons stayed in view in about 200 windows, and the first two did under each notice too.
- The gardener on dots and on strokes along the edge or through the bucket, the clock after 120 changes of courtyard, and dark mode.

### Bugs

**1. On a small upright phone, the photograph isn't shown, and its score is cut off.**
- Input: at 320 by 480, open `#circle.TGluZQ.wlFo21Fo.2e131dbe`, paint the line, and press "Take the photograph". Circle's own design does it too.
- Right answer: the photograph and its whole score. The photograph is what the game is played for, README.md says that it "shows how it was scored", and both README.md and the ticket name this window.
- What it did: the picture was 0 pixels wide, so "Show how it was scored" had nothing to show. The caption ran down the left side, a letter to a line. The figures and buttons ran off the right side until the dialog was scrolled sideways, so 1,087 read as "1,0", and −847 as "−8".
- The picture was 0 pixels wide at 360 by 512 too, 9 at 375 by 520, and 46 at 414 by 520. At 320 by 521 it was 245.

**2. Shift doesn't slow the brush if it was already down when the round began.**
- Input: load the page, and while the gardener paints, hold Shift. Then hold Up and Space as well, for a second and a half.
- Right answer: a slow stroke, since README.md and Help say to hold Shift to go slowly. Pressing R first, and then the same keys, wets 366 cells.
- What it did: the brush went at full speed, and wet 847 cells, much as it does with no Shift. The same happens if Shift is held through R, or through P and Escape.

**3. "Save the picture" saves nothing if the name is very long in bytes.** This one is small, since few real names are so long.
- Input: name a design with "क्षि" 20 times, which is within both of a name's limits. Photograph it, and press "Save the picture".
- Right answer: a PNG file, as for any other name.
- What it did: Chromium on Linux wrote no file. With 19 it wrote one, and with 21 or 24 it didn't.

**4. The keys don't steer after a link is opened over "Delete “…”?".** This one is small too.
- Input: keep a design, and press its "Delete". With the question showing, open another design's link in that tab. Hold Up and Space.
- Right answer: the brush paints, as it does when a link is opened over the album or a photograph.
- What it did: the dialogs closed and the round began, but the courtyard didn't have the focus, and nothing was painted.

### For the owner to decide

1. **Should the photograph be in view when its dialog opens?** At 375 by 553 and 360 by 560, a photograph of Circle with no star opens scrolled down to "Try again", and only its bottom fifth or so shows. At 320 by 521 almost none does. Scrolling up shows it.
2. **Should a second finger be able to press the shutter?** With one finger still painting, a tap on "Take the photograph" did nothing, in emulated touch. With a mouse, P works during a stroke, and the brief says "whenever the player chooses".
3. **Should leaving the page ask first while there's chalking?** It doesn't, and the strokes are lost. README.md does say that nothing is saved until "Paint it".
