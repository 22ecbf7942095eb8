// The page: the courtyard, and a panel beside it.
import ./commands
import ./game
import ./views/album { AlbumDialog }
import ./views/help { HelpDialog }
import ./views/panel { Panel }
import ./views/print { PrintDialog }
import ./views/prompt { Prompt }
import ./views/stage { Stage }

view Page() {
  <main class="game light" on.keydown={commands.hear(event)}>
    <header class="masthead"><h1>"Before the Courtyard Dries"</h1></header>
    <div class="stage"><Stage/><Prompt/></div>
    <Panel/>
    match game.overlay {
      some(:photograph(shot, is_best)) => <PrintDialog
        place={game.place}
        shot={shot}
        is_best={is_best}
      />
      some(:album) => <AlbumDialog/>
      some(:help) => <HelpDialog/>
      none => {}
    }
  </main>
}
