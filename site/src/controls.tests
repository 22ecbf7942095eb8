// Holds these keys for a second, and gives the hand once it has come to rest.
fn after_holding(keys: [Key], is_slow: Bool) -> Vector {
  var controls = Controls(at(100.0, 100.0))
  controls.set_slow(is_slow)
  for key in keys { controls.hold(key) }
  for _ in 0..60 { _ = controls.next_hand() }
  for key in keys { controls.release(key) }
  for _ in 0..60 { _ = controls.next_hand() }
  controls.next_hand().target
}

test "the keys move the hand at their speeds, and no faster on a diagonal" {
  (keys, is_slow, goal) = each<(List<Key>, Bool, Vector)>(
    ([:right], false, at(640.0, 100.0)),
    ([:down, :press], false, at(100.0, 340.0)),
    ([:right, :right], true, at(220.0, 100.0)),
    ([:right, :down, :press], false, at(269.7, 269.7)),
    ([:left, :right], false, at(100.0, 100.0)),
    ([:up], false, at(100.0, 0.0)),
  )
  expect after_holding(keys, is_slow).distance_to(goal) < 0.1
}

test "a nudge of the mouse is ignored while a key is held" {
  var controls = Controls(at(100.0, 100.0))
  controls.hold(:press)
  controls.point(1, at(800.0, 600.0))
  expect controls.next_hand() == Hand { target: at(100.0, 100.0), is_pressing: true }
  controls.let_go()
  controls.point(1, at(800.0, 600.0))
  expect controls.next_hand() == Hand { target: at(800.0, 600.0), is_pressing: false }
}

type Input = thumb_down | thumb_up | finger_down | finger_up | space_down | space_up | let_go | tick

fn Controls.take_input(edit self, input: Input) {
  match input {
    :thumb_down => @press(1, at(100.0, 100.0))
    :thumb_up => @lift(1)
    :finger_down => @press(2, at(800.0, 600.0))
    :finger_up => @lift(2)
    :space_down => @hold(:press)
    :space_up => @release(:press)
    :let_go => @let_go()
    :tick => {}
  }
}

// The hand presses just while something is down. But if the player has let go of everything between
// two ticks, it doesn't press in both.
fn keeps_strokes_apart(inputs: [Input]) -> Bool {
  var controls = Controls(at(100.0, 100.0))
  var painting: Input? = none, has_space = false, has_let_go = false, was_pressing = false
  for input in inputs {
    was_down = painting is not none or has_space
    match input {
      :thumb_down | :finger_down => if painting is none { painting = input }
      :thumb_up => if painting == :thumb_down { painting = none }
      :finger_up => if painting == :finger_down { painting = none }
      :space_down | :space_up => has_space = input == :space_down
      :let_go => (painting, has_space) = (none, false)
      :tick => {
        is_pressing = controls.next_hand().is_pressing
        if is_pressing and (not was_down or (was_pressing and has_let_go)) { return false }
        if not is_pressing and was_down and not has_let_go { return false }
        (was_pressing, has_let_go) = (is_pressing, false)
      }
    }

    controls.take_input(input)
    if was_down and painting is none and not has_space { has_let_go = true }
  }

  true
}

test "two strokes are never joined, and one is never broken, in any five inputs" {
  count = Input.all.size
  for number in 0..count.pow(5) {
    inputs = List.filled_by(5, place => Input.all[number / count.pow(place) % count])
    expect keeps_strokes_apart(inputs + [:tick, :tick])
  }
}

test "strokes are kept apart in a long run of inputs too" (inputs: List<Input>) {
  expect keeps_strokes_apart(inputs)
}
