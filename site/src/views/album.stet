// The best photograph from each courtyard, side by side.
import ../game
import ../keepsakes
import ../rules/photo { star_percents }
import ../rules/places { Place }
import ./own_pages { MyDesigns, MyDesignsButton }
import ./heading { DialogHeading }
import ./modal { Modal }
import ./picker { Sketch }
import ./print { Print, SaveButton }
import ./stars { Stars }

pub view AlbumDialog() {
  live stars = Place.all.sum(place => keepsakes.stars_at(place))

  <Modal class="album light" aria-label="Album">
    <DialogHeading title="Album">
      if keepsakes.album.best.is_empty() and keepsakes.designs.pages.is_empty() {
        "Your best photograph of each courtyard will be kept here."
      } else {
        "{@stars} of {Place.all.size * star_percents.size} stars"
      }
    </DialogHeading>
    <MyDesignsButton/>
    if keepsakes.is_damaged {
      <p class="damaged" role="status">"Some saved photographs couldn't be read."</p>
    }
    <ul>
      for place in Place.all { <Leaf place={place}/> }
    </ul>
    <MyDesigns/>
  </Modal>
}

view Leaf(place: Place) {
  <li class="print">
    <button class="plain" aria-label="Paint {place.title}" on.click={game.go_to(:given(place))}>
      if keepsakes.album.best.get(place) is some(shot) {
        <Print subject={:given(place)} shot={shot} scale={0.5}/>
      } else {
        <span class="blank"><Sketch subject={:given(place)}/></span>
      }
    </button>
    <div class="caption">
      <span class="title">{place.title}</span>
      shot = keepsakes.album.best.get(place) else return
      tally = keepsakes.tallies.get(place) else return
      <span class="best">{tally.written_score()}</span>
      <Stars count={tally.stars()}/>
      <SaveButton subject={:given(place)} shot={shot}/>
    </div>
  </li>
}
