// Turns the pointer into a hand on the brush.
import ./rules/brush { Hand }
import ./rules/vector { Vector }

// `pointer` is the id of the pointer that's pressing. A second finger is ignored while it is.
pub type Controls { target: Vector, pointer: Int? = none }

pub fn Controls.new(target: Vector) -> Controls { Controls { target } }

pub fn Controls.point(edit self, pointer: Int, target: Vector) {
  if @pointer is none or @pointer == pointer { @target = target }
}

pub fn Controls.press(edit self, pointer: Int, target: Vector) {
  if @pointer is none { @pointer = pointer }
  @point(pointer, target)
}

pub fn Controls.lift(edit self, pointer: Int) {
  if @pointer == pointer { @pointer = none }
}

pub fn Controls.let_go(edit self) { @pointer = none }

pub fn Controls.hand(self) -> Hand { Hand { target: @target, is_pressing: @pointer is not none } }
