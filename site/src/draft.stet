// The design that the player is chalking, if there is one.
import ./rules/brush { Hand }
import ./rules/chalk { Chalk }
import ./rules/own_design

var chalk: Chalk? = none
pub live chalking = @chalk?.chalking
pub live is_open = @chalk is not none

// The name as it has been typed.
pub var name = ""

pub fn open() {
  if @chalk is none { @chalk = Chalk() }
}

pub fn follow(hand: Hand) {
  if edit @chalk is some(chalk) { chalk.follow(hand) }
}

pub fn undo() {
  if edit @chalk is some(chalk) { chalk.undo() }
}

pub fn rename(typed: Str) { @name = own_design.clipped(typed) }

pub fn discard() {
  @chalk = none
  @name = ""
}
