// The pointer and the keys that the player is holding. The brush asks for them at each tick, and
// the chalk is told of every change.
import ./controls { Controls, Key }
import ./draft
import ./rules/brush { Hand }
import ./rules/vector { Vector }
import ./sounds

var controls = Controls(Vector {})
pub live hand = @controls.hand()

// Puts the hand here, with nothing held.
pub fn start_at(target: Vector) { @controls = Controls(target) }

pub fn press(pointer: Int, target: Vector) {
  @controls.press(pointer, target)
  move_chalk()
}

pub fn point(pointer: Int, target: Vector) {
  @controls.point(pointer, target)
  move_chalk()
}

// A phone allows sound when a finger lifts, and not when it lands.
pub fn lift(pointer: Int) {
  @controls.lift(pointer)
  move_chalk()
  sounds.wake()
}

pub fn hold(key: Key) {
  @controls.hold(key)
  move_chalk()
}

pub fn release(key: Key) {
  @controls.release(key)
  move_chalk()
}

pub fn set_slow(is_slow: Bool) {
  @controls.set_slow(is_slow)
  move_chalk()
}

pub fn let_go() {
  @controls.let_go()
  move_chalk()
}

// The keys move the hand a little in each tick, whether it has the brush or the chalk.
pub fn next_hand() -> Hand { @controls.next_hand() }

pub fn steer_chalk() {
  _ = next_hand()
  move_chalk()
}

fn move_chalk() { draft.follow(@hand) }

// A button that's let go in another window is never reported.
task let_go_on_leaving {
  loop {
    await Window.wait_for(["blur"])
    let_go()
  }
}
