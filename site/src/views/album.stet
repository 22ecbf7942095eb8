// The best photograph from each courtyard, side by side.
import ../game
import ../rules/photo { star_percents }
import ../rules/places { Place }
import ../saved_album
import ../saved_designs
import ./heading { DialogHeading }
import ./modal { Modal }
import ./own_pages { MyDesigns, MyDesignsButton }
import ./picker { Sketch }
import ./print { Print, SaveButton }
import ./stars { Stars }

pub view AlbumDialog() {
  live stars = Place.all.sum(place => saved_album.stars_at(place))

  <Modal class="album light" aria-label="Album">
    <DialogHeading title="Album">
      if saved_album.album.best.is_empty() and saved_designs.folio.pages.is_empty() {
        "Your best photograph of each courtyard will be kept here."
      } else {
        "{@stars} of {Place.all.size * star_percents.size} stars"
      }
    </DialogHeading>
    <MyDesignsButton/>
    if saved_album.is_damaged or saved_designs.is_damaged {
      <p class="damaged" role="status">"Some saved photographs couldn't be read."</p>
    }
    <ul>
      for place in Place.all { <Leaf place={place}/> }
    </ul>
    <MyDesigns/>
  </Modal>
}

view Leaf(place: Place) {
  <li class="print">
    <button class="plain" aria-label="Paint {place.title}" on.click={game.go_to(:given(place))}>
      if saved_album.album.best.get(place) is some(shot) {
        <Print subject={:given(place)} shot={shot} scale={0.5}/>
      } else {
        <span class="blank"><Sketch subject={:given(place)}/></span>
      }
    </button>
    <div class="caption">
      <span class="title">{place.title}</span>
      shot = saved_album.album.best.get(place) else return
      tally = saved_album.tallies.get(place) else return
      <span class="best">{tally.written_score()}</span>
      <Stars count={tally.stars()}/>
      <SaveButton subject={:given(place)} shot={shot}/>
    </div>
  </li>
}
