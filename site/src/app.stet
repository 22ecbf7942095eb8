// The page: the courtyard, and a panel beside it.
import icons { Icon }
import ./commands
import ./game
import ./views/album { AlbumDialog }
import ./views/gauges { Conditions, Score }
import ./views/help { HelpDialog }
import ./views/picker { Picker }
import ./views/print { PrintDialog }
import ./views/prompt { Prompt }
import ./views/stage { Stage }

view Page() {
  <main class="game light" on.keydown={commands.hear(event)}>
    <header class="masthead"><h1>"Before the Courtyard Dries"</h1></header>
    <div class="stage"><Stage/><Prompt/></div>
    <aside class="panel">
      <hgroup class="place">
        <h2>{game.place.title} " " <small>{game.place.hour}</small></h2>
        <p>{game.place.advice()}</p>
      </hgroup>
      <Score tally={game.tally}/>
      <Conditions/>
      <div class="actions">
        <button
          class="primary shutter"
          aria-keyshortcuts="p"
          disabled={game.is_watching}
          on.click={game.take_photo()}
        >
          <Icon name={icons.camera}/>"Take the photograph"<kbd aria-hidden="true">"P"</kbd>
        </button>
        <button on.click={game.start_over()}><Icon name={icons.rotate_ccw}/>"Start over"</button>
        <button on.click={game.watch_gardener()}><Icon name={icons.eye}/>"Show me"</button>
      </div>
      <Picker/>
      <footer class="tools">
        <button class="ghost" on.click={game.show(:album)}>
          <Icon name={icons.images}/>"Album"
        </button>
        <button class="ghost" on.click={game.show(:help)}>
          <Icon name={icons.circle_help}/>"Help"
        </button>
      </footer>
    </aside>
    match game.overlay {
      some(:photograph(shot, is_best)) => <PrintDialog
        place={game.place}
        shot={shot}
        is_best={is_best}
      />
      some(:album) => <AlbumDialog/>
      some(:help) => <HelpDialog/>
      none => {}
    }
  </main>
}
