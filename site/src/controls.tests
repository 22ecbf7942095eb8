// Holds these keys for a second, and gives the hand once it has come to rest.
fn after_holding(keys: [Key]) -> Vector {
  var controls = Controls(at(100.0, 100.0))
  for key in keys { controls.hold(key) }
  for _ in 0..60 { _ = controls.next_hand() }
  for key in keys { controls.release(key) }
  for _ in 0..60 { _ = controls.next_hand() }
  controls.next_hand().target
}

test "the keys move the hand at their speeds, and no faster on a diagonal" {
  (keys, goal) = each<(List<Key>, Vector)>(
    ([:right], at(640.0, 100.0)),
    ([:down, :press], at(100.0, 340.0)),
    ([:right, :right, :slow], at(220.0, 100.0)),
    ([:right, :down, :press], at(269.7, 269.7)),
    ([:left, :right], at(100.0, 100.0)),
    ([:up], at(100.0, 0.0)),
  )
  expect after_holding(keys).distance_to(goal) < 0.1
}

test "a nudge of the mouse is ignored while a key is held" {
  var controls = Controls(at(100.0, 100.0))
  controls.hold(:press)
  controls.point(1, at(800.0, 600.0))
  expect controls.next_hand() == Hand { target: at(100.0, 100.0), is_pressing: true }
  controls.let_go()
  controls.point(1, at(800.0, 600.0))
  expect controls.next_hand() == Hand { target: at(800.0, 600.0), is_pressing: false }
}
