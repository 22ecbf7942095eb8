// The panel beside the courtyard.
import icons { Icon }
import ../designing
import ../draft
import ../game
import ../overlay
import ../sounds
import ./chalking { ChalkingPanel }
import ./gauges { Conditions, Score }
import ./notice { Notice }
import ./picker { Picker }

pub view Panel() {
  <aside id="panel" class="panel">
    <Notice/>
    if draft.chalking is some(chalking) {
      <ChalkingPanel chalking={chalking}/>
    } else {
      <Title/>
      <Score tally={game.tally}/>
      <Conditions/>
      <Actions/>
    }
    <Picker/>
    <ChalkButton/>
    <Tools/>
  </aside>
}

view Title() {
  <hgroup class="place">
    match game.subject {
      :given(place) => {
        <h2>{place.title} " " <small>{place.hour}</small></h2>
        <p>{place.advice()}</p>
      }
      :own(own) => {
        <h2><bdi>{own.name}</bdi></h2>
        <p>
          "This was chalked in {own.place.title}'s courtyard."
          if game.is_unkept { " It isn't in your album." }
        </p>
      }
    }
  </hgroup>
}

view Actions() {
  <div class="actions">
    <button
      class="primary shutter"
      aria-keyshortcuts="p"
      disabled={game.is_watching}
      on.click={game.take_photo()}
    >
      <Icon name={icons.camera}/>"Take the photograph"<kbd aria-hidden="true">"P"</kbd>
    </button>
    <button on.click={game.start_over()}><Icon name={icons.rotate_ccw}/>"Start over"</button>
    <button on.click={game.ask_gardener()}><Icon name={icons.eye}/>"Show me"</button>
  </div>
}

view ChalkButton() {
  <button class="chalk-your-own" disabled={draft.is_open} on.click={designing.begin_chalking()}>
    <Icon name={icons.pencil}/>"Chalk your own"
  </button>
}

view Tools() {
  <footer class="tools">
    <button class="ghost" on.click={overlay.show(:album)}>
      <Icon name={icons.images}/>"Album"
    </button>
    <button class="ghost" aria-pressed={sounds.is_on} on.click={sounds.toggle()}>
      <Icon name={if sounds.is_on { icons.volume_2 } else { icons.volume_x }}/>"Sound"
    </button>
    <button class="ghost" on.click={overlay.show(:help)}>
      <Icon name={icons.circle_help}/>"Help"
    </button>
  </footer>
}
