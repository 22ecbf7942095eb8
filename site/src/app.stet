// The page: the courtyard, and a panel beside it.
import router
import ./commands
import ./draft
import ./game
import ./keepsakes
import ./rules/paving { Paving }
import ./rules/reservoir { Reservoir }
import ./rules/round { Round }
import ./sharing
import ./sounds
import ./views/album { AlbumDialog }
import ./views/chalking
import ./views/help { HelpDialog }
import ./views/panel { Panel }
import ./views/picker
import ./views/print { PrintDialog }
import ./views/prompt { Prompt }
import ./views/stage { Stage }

// Within a round, water moves only in its step, so that step's claims cover all that the page can
// do to it, short of beginning a new round.
claim never uses Paving.wet except [Round.step]
claim never uses Paving.dry except [Round.step]
claim never uses Reservoir.give except [Round.step]
claim never uses Reservoir.soak_up except [Round.step]

// Only these write to the browser's storage. What they write is only tested.
claim never uses Storage.set except [keepsakes.offer, sounds.save_setting]

// No other shortcut wipes the painting.
claim before commands.start_over() { commands.shortcut_for returned some(:start_over) }

view Page() {
  // A round is replaced only by a button, a shortcut or a link that asks for a new one, or else by
  // `take_brush` or `tick`, which claim that it was the gardener's.
  claim never uses Round.new except [game.round, game.start_over, game.restart_gardener]
  claim never uses game.start_over except [
    picker.Picker,
    album.Leaf,
    print.Choices,
    panel.Actions,
    panel.ChalkButton,
    chalking.PaintButton,
    chalking.CancelButton,
    commands.start_over,
    game.take_brush,
    sharing.open_link,
  ]

  claim never uses game.restart_gardener except [panel.Actions, game.tick]

  // Chalking is discarded only by its own two buttons, or by choosing a courtyard or a design.
  claim never uses draft.discard except [
    chalking.PaintButton,
    chalking.CancelButton,
    picker.Picker,
    album.Leaf,
    print.Choices,
    sharing.open_link,
  ]

  task open_links {
    restart on router.url

    sharing.open_link()
  }

  <main class="game light" on.keydown={commands.hear(event)} on.mousedown={keep_focus(event)}>
    <header class="masthead"><h1>"Before the Courtyard Dries"</h1></header>
    <div class="stage"><Stage/><Prompt/></div>
    <Panel/>
    match game.overlay {
      some(:photograph(shot, is_best)) => <PrintDialog
        subject={game.subject}
        shot={shot}
        is_best={is_best}
      />
      some(:album) => <AlbumDialog/>
      some(:help) => <HelpDialog/>
      none => {}
    }
  </main>
}

// The keys steer only while the courtyard has the focus, so a click beside it mustn't take that
// away. A press on the courtyard itself is stopped there, and gives it the focus as usual.
fn keep_focus(event: PointerEvent) {
  if game.overlay is none { event.prevent_default() }
}
