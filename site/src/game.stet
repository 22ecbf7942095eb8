// The state of the game, and the things that a player can do to it.
import ./draft
import ./inbox
import ./input
import ./overlay
import ./rules/brush { Hand, ticks_per_second }
import ./rules/folio { NoRoom }
import ./rules/gardener { Gardener }
import ./rules/grid
import ./rules/own_design { OwnDesign }
import ./rules/photo { Photo, Shot }
import ./rules/reservoir { top_speed }
import ./rules/round { Round }
import ./rules/subject { Subject }
import ./rules/vector { at }
import ./saved_album
import ./saved_designs
import ./sounds

const tick_ms = 1000.0 / F64(ticks_per_second)

// A hidden tab gets no frames, so a longer gap than this is a pause, in which nothing dries.
const longest_frame_ms = 250.0

// The gardener lets a finished design dry for this long, and then begins again.
const admiring_ticks = 9 * ticks_per_second

pub var subject = Subject.given(:circle)
pub var round = Round(@subject.courtyard())

// The gardener has the brush until the player takes it.
var gardener: Gardener? = @subject.gardener()
pub live is_watching = @gardener is not none

// Whether the player has put the brush down since the page opened.
pub var has_painted = false

// Whether a link has been refused since the player last chose what to paint.
pub var has_bad_link = false

// The time that has passed and hasn't yet made up a tick.
var spare_ms = 0.0

// What the balcony would see if the shutter were pressed now.
pub live sight = Photo.of(@round.paving)
pub live tally = @sight.tally(@round.courtyard.design)

// The cells to show in chalk, unless the design is the courtyard's own.
pub live own_cells: List<Bool>? = match (draft.chalking, @subject) {
  (some(chalking), _) => chalking.covers(@subject.place().bucket)
  (none, :own(own)) => own.design().covers
  (none, :given(_)) => none
}

// Whether the design that's being painted has no page in the album.
pub live is_unkept = @subject is :own(own) and not saved_designs.folio.has(own)

// Whether "Paint it" would leave the page that's being touched up alone, for its photograph's sake.
// The pages' cells are worked out apart, since that's too slow to do at each move of the chalk.
live is_photographed = draft.original is some(own) and saved_designs.folio.best_of(own) is not none
live kept_cells = saved_designs.folio.cells_in(@subject.place())

pub live needs_own_page =
  @is_photographed and @own_cells is some(cells) and not @kept_cells.has(cells)

pub fn go_to(subject: Subject) {
  draft.discard()
  @subject = subject
  @has_bad_link = false
  start_over()
}

pub fn begin_chalking() {
  start_over()
  @has_bad_link = false
  input.start_at(at(grid.width, grid.height) / 2.0)
  draft.open()
}

// It's chosen first, so that the chalking is in its courtyard and "Cancel" goes back to it.
pub fn touch_up(own: OwnDesign) {
  claim never uses Storage.set

  go_to(:own(own))
  draft.open_from(own)
  begin_chalking()
}

pub fn paint_draft() {
  // In a tab that has just woken, a link that's still being read may have taken the last page.
  await until not inbox.is_reading
  chalking = draft.chalking else return
  own = OwnDesign.named(@subject.place(), draft.name, chalking) else return
  if draft.original is some(original) {
    // With no room, chalking goes on, and the panel says why.
    kept = saved_designs.touch_up(original, own) catch NoRoom(_) { return overlay.turn_to_courtyard() }
    go_to(:own(kept))
  } else {
    go_to(:own(saved_designs.keep(own)))
  }
}

pub fn refuse_link() {
  @has_bad_link = true
  overlay.turn_to_courtyard()
}

pub fn start_over() {
  overlay.turn_to_courtyard()
  @round = Round(@subject.courtyard())
  input.start_at(@round.brush.head)
  @gardener = none
  sounds.wake()
}

pub fn ask_gardener() {
  overlay.turn_to_courtyard()
  restart_gardener()
}

fn restart_gardener() {
  @round = Round(@subject.courtyard())
  @gardener = @subject.gardener()
}

// The gardener's work isn't the player's to keep.
pub fn take_photo() {
  claim never uses sounds.speaker except [sounds.audible]

  if @is_watching or draft.is_open { return }
  shot = Shot { photo: @sight, ticks: @round.ticks }
  sounds.shutter(@tally.stars())
  match @subject {
    :given(place) => saved_album.offer(place, shot)
    :own(own) => saved_designs.offer(own, shot)
  }

  overlay.show(:photograph(shot))
}

// A round that a link begins has had no press yet, and a browser allows no sound before one.
pub fn take_brush() {
  claim before start_over() { @is_watching }

  if @is_watching { start_over() } else { sounds.wake() }
}

// Rounding to the nearest tick keeps a screen that runs at the game's own rate to one in each
// frame.
pub fn advance(elapsed_ms: F64) {
  // Time stands still while there's a dialog over the courtyard.
  if overlay.shown is not none { return }
  @spare_ms += min(elapsed_ms, longest_frame_ms)
  while @spare_ms > tick_ms / 2.0 {
    @spare_ms -= tick_ms
    tick()
  }
}

fn tick() {
  claim before restart_gardener() { @is_watching }

  if edit @gardener is some(gardener) {
    @round.step(gardener.next_hand(@round))
    if gardener.ticks_rested > admiring_ticks { restart_gardener() }
  } else if draft.is_open {
    tick_for_chalk()
  } else {
    tick_for_player()
  }
}

// The keys move the chalk and the cloud goes on, while the brush stands in the bucket.
fn tick_for_chalk() {
  input.steer_chalk()
  @round.step(Hand { target: @round.courtyard.bucket })
}

fn tick_for_player() {
  claim never uses sounds.speaker except [sounds.audible]

  was_dipping = @round.is_dipping()
  @round.step(input.next_hand())
  if @round.is_dipping() {
    if not was_dipping { sounds.plop() }
  } else if @round.brush.is_down {
    @has_painted = true
    sounds.sweep(F64(@round.brush.speed()) / F64(top_speed), @round.fullness())
  }
}

// A page is found by its cells, so once it has gone, a later page could be mistaken for it.
task forget_deleted_page {
  run while draft.original is some(own) and not saved_designs.folio.has(own)

  draft.forget_original()
}
