// The best photograph from each courtyard, side by side.
import icons { Icon }
import ../game
import ../keepsakes
import ../rules/photo { star_percents }
import ../rules/places { Place }
import ./heading { DialogHeading }
import ./modal { Modal }
import ./picker { Sketch }
import ./print { Print }
import ./stars { Stars }

pub view AlbumDialog() {
  live stars = Place.all.sum(place => keepsakes.stars_at(place))

  <Modal class="album light" aria-label="Album">
    <DialogHeading title="Album">
      if keepsakes.album.best.is_empty() {
        "Your best photograph of each courtyard will be kept here."
      } else {
        "{@stars} of {Place.all.size * star_percents.size} stars"
      }
    </DialogHeading>
    if keepsakes.is_damaged {
      <p class="damaged" role="status">"Some saved photographs couldn't be read."</p>
    }
    <ul>
      for place in Place.all { <Leaf place={place}/> }
    </ul>
  </Modal>
}

view Leaf(place: Place) {
  <li class="print">
    <button class="plain" aria-label="Paint {place.title}" on.click={game.go_to(:given(place))}>
      if keepsakes.album.best.get(place) is some(shot) {
        <Print subject={:given(place)} shot={shot} scale={0.5}/>
      } else {
        <span class="blank"><Sketch place={place}/></span>
      }
    </button>
    <div class="caption">
      <span class="title">{place.title}</span>
      shot = keepsakes.album.best.get(place) else return
      tally = keepsakes.tallies.get(place) else return
      <span class="best">{tally.written_score()}</span>
      <Stars count={tally.stars()}/>
      <button
        class="ghost icon small"
        aria-label="Save {place.title}"
        on.click={print.save(:given(place), shot)}
      >
        <Icon name={icons.download}/>
      </button>
    </div>
  </li>
}
