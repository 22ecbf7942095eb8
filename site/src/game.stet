// The round that's being played, who has the brush, and the clock that runs it.
import ./draft
import ./input
import ./overlay
import ./rules/brush { Hand, ticks_per_second }
import ./rules/gardener { Gardener }
import ./rules/photo { Photo, Shot }
import ./rules/reservoir { top_speed }
import ./rules/round { Round }
import ./rules/subject { Subject }
import ./saved_album
import ./saved_designs
import ./sounds

const tick_ms = 1000.0 / F64(ticks_per_second)

// A hidden tab gets no frames, so a longer gap than this is a pause, in which nothing dries.
const longest_frame_ms = 250.0

// The gardener lets a finished design dry for this long, and then begins again.
const admiring_ticks = 9 * ticks_per_second

pub var subject = Subject.given(:circle)
pub var round = Round(@subject.courtyard())

// The gardener has the brush until the player takes it.
var gardener: Gardener? = @subject.gardener()
pub live is_watching = @gardener is not none

// Whether the player has put the brush down since the page opened.
pub var has_painted = false

// Whether a link has been refused since the player last chose what to paint.
pub var has_bad_link = false

// The time that has passed and hasn't yet made up a tick.
var spare_ms = 0.0

// What the balcony would see if the shutter were pressed now.
pub live sight = Photo.of(@round.paving)
pub live tally = @sight.tally(@round.courtyard.design)

// Whether the design that's being painted has no page in the album.
pub live is_unkept = @subject is :own(own) and not saved_designs.folio.has(own)

pub fn go_to(subject: Subject) {
  draft.discard()
  @subject = subject
  forget_bad_link()
  start_over()
}

pub fn refuse_link() {
  @has_bad_link = true
  overlay.turn_to_courtyard()
}

pub fn forget_bad_link() { @has_bad_link = false }

pub fn start_over() {
  overlay.turn_to_courtyard()
  @round = Round(@subject.courtyard())
  input.start_at(@round.brush.head)
  @gardener = none
  sounds.wake()
}

pub fn ask_gardener() {
  overlay.turn_to_courtyard()
  restart_gardener()
}

fn restart_gardener() {
  @round = Round(@subject.courtyard())
  @gardener = @subject.gardener()
}

// The gardener's work isn't the player's to keep.
pub fn take_photo() {
  claim never uses sounds.speaker except [sounds.audible]

  if @is_watching or draft.is_open { return }
  shot = Shot { photo: @sight, ticks: @round.ticks }
  sounds.shutter(@tally.stars())
  match @subject {
    :given(place) => saved_album.offer(place, shot)
    :own(own) => saved_designs.offer(own, shot)
  }

  overlay.show(:photograph(shot))
}

// A round that a link begins has had no press yet, and a browser allows no sound before one.
pub fn take_brush() {
  claim before start_over() { @is_watching }

  if @is_watching { start_over() } else { sounds.wake() }
}

// Rounding to the nearest tick keeps a screen that runs at the game's own rate to one in each
// frame.
pub fn advance(elapsed_ms: F64) {
  // Time stands still while there's a dialog over the courtyard.
  if overlay.shown is not none { return }
  @spare_ms += min(elapsed_ms, longest_frame_ms)
  while @spare_ms > tick_ms / 2.0 {
    @spare_ms -= tick_ms
    tick()
  }
}

fn tick() {
  claim before restart_gardener() { @is_watching }

  if edit @gardener is some(gardener) {
    @round.step(gardener.next_hand(@round))
    if gardener.ticks_rested > admiring_ticks { restart_gardener() }
  } else if draft.is_open {
    tick_for_chalk()
  } else {
    tick_for_player()
  }
}

// The keys move the chalk and the cloud goes on, while the brush stands in the bucket.
fn tick_for_chalk() {
  input.steer_chalk()
  @round.step(Hand { target: @round.courtyard.bucket })
}

fn tick_for_player() {
  claim never uses sounds.speaker except [sounds.audible]

  was_dipping = @round.is_dipping()
  @round.step(input.next_hand())
  if @round.is_dipping() {
    if not was_dipping { sounds.plop() }
  } else if @round.brush.is_down {
    @has_painted = true
    sounds.sweep(F64(@round.brush.speed()) / F64(top_speed), @round.fullness())
  }
}
