// The page: the courtyard, and a panel beside it.
import browser
import router
import widgets/dialog
import widgets/toasts
import ./commands
import ./designing
import ./draft
import ./game
import ./inbox
import ./overlay
import ./rules/folio { Folio }
import ./rules/paving { Paving }
import ./rules/reservoir { Reservoir }
import ./rules/round { Round }
import ./saved_album
import ./saved_designs
import ./sharing { BrowserCopier, Copier }
import ./sounds
import ./views/album { AlbumDialog }
import ./views/chalking
import ./views/help { HelpDialog }
import ./views/own_pages
import ./views/panel { Panel }
import ./views/picker
import ./views/print { PrintDialog }
import ./views/prompt { Prompt }
import ./views/stage { Stage }

with Copier = BrowserCopier {}

// Within a round, water moves only in its step, so that step's claims cover all that the page can
// do to it, short of beginning a new round.
claim never uses Paving.wet except [Round.step]
claim never uses Paving.dry except [Round.step]
claim never uses Reservoir.give except [Round.step]
claim never uses Reservoir.soak_up except [Round.step]

// Only these write to the browser's storage. What they write is only tested.
claim never uses Storage.set except [
  saved_album.offer,
  saved_designs.keep,
  saved_designs.touch_up,
  saved_designs.offer,
  saved_designs.delete,
  sounds.save_setting,
  inbox.add,
  inbox.remove_settled_files,
]

// The designs are saved as one text, and a save that the player didn't ask for could meet another
// tab's, or the copy that's put back after a crash. One of the two would then be lost.
claim never uses saved_designs.save except [
  designing.paint_draft,
  game.take_photo,
  saved_designs.delete,
  saved_designs.keep_without_file,
]

claim before saved_designs.keep_without_file(_) { inbox.add returned false }

// A design is deleted only once the player has said yes.
claim before saved_designs.delete(_) { dialog.confirm returned true }
claim never uses Folio.delete except [saved_designs.delete]

// A design is kept only by "Paint it" or a link, so nothing else brings back a deleted one.
claim never uses Folio.keep except [
  designing.paint_draft,
  sharing.open_link,
  saved_designs.with_links,
]

claim never uses inbox.add except [sharing.open_link]

// A kept design's name and strokes are changed only by "Paint it".
claim never uses Folio.touch_up except [designing.paint_draft]
claim never uses designing.paint_draft except [chalking.PaintButton]

// No other shortcut wipes the painting.
claim before commands.start_over() { commands.shortcut_for returned some(:start_over) }

view Page() {
  // A round is replaced only by a button, a shortcut or a link that asks for a new one, or else by
  // `take_brush` or `tick`, which claim that it was the gardener's.
  claim never uses Round.new except [game.round, game.start_over, game.restart_gardener]
  claim never uses game.start_over except [
    picker.Picker,
    album.Leaf,
    own_pages.PaintOwnButton,
    own_pages.TouchUpButton,
    print.Choices,
    panel.Actions,
    panel.ChalkButton,
    chalking.PaintButton,
    chalking.CancelButton,
    commands.start_over,
    game.take_brush,
    sharing.open_link,
  ]

  claim never uses game.restart_gardener except [panel.Actions, game.tick]

  // Chalking is discarded only by its own two buttons, or by choosing a courtyard or a design.
  claim never uses draft.discard except [
    chalking.PaintButton,
    chalking.CancelButton,
    picker.Picker,
    album.Leaf,
    own_pages.PaintOwnButton,
    own_pages.TouchUpButton,
    print.Choices,
    sharing.open_link,
  ]

  task open_links {
    restart on router.url

    await sharing.open_link()
  }

  <main class="game light" on.keydown={commands.hear(event)} on.mousedown={keep_focus(event)}>
    <header class="masthead"><h1>"Before the Courtyard Dries"</h1></header>
    <div class="stage"><Stage/><Prompt/></div>
    <Panel/>
    match overlay.shown {
      some(:photograph(shot)) => <PrintDialog subject={game.subject} shot={shot}/>
      some(:album) => <AlbumDialog/>
      some(:help) => <HelpDialog/>
      none => {}
    }
    <dialog.ConfirmDialog/>
    <toasts.ToastList/>
  </main>
}

// The keys steer only while the courtyard has the focus, so a click beside it mustn't take that
// away. A press on the courtyard itself is stopped there, and gives it the focus as usual.
fn keep_focus(event: PointerEvent) {
  if overlay.shown is not none { return }
  event.prevent_default()

  // The name's field may have the keys, and gives them back.
  if draft.is_open {
    document.element("canvas#courtyard").focus(prevent_scroll: true)
  }
}
