// What has gone wrong with a design of the player's own.
import ../draft
import ../game
import ../rules/folio { most_designs }
import ../saved_designs

pub view Notice() {
  if game.has_bad_link {
    <p class="notice" role="alert">"That link couldn't be read."</p>
  }
  if not draft.is_open { <NotKept/> }
}

pub view NotKept() {
  if game.is_unkept and saved_designs.folio.is_full() {
    <p class="notice" role="alert">"Not kept: you already have {most_designs} designs."</p>
  }
}
