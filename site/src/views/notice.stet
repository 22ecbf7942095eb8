// What has gone wrong with a design of the player's own. It stays until they choose another.
import ../game

pub view Notice() {
  if game.has_bad_link { <p class="notice" role="alert">"That link couldn't be read."</p> }
}
