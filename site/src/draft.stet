// The design that the player is chalking, if there is one.
import ./rules/brush { Hand }
import ./rules/chalk { Chalk }
import ./rules/own_design { OwnDesign }

var chalk: Chalk? = none
pub live chalking = @chalk?.chalking
pub live is_open = @chalk is not none

// The name as it has been typed.
pub var name = ""

// The kept design that's being touched up, whose page "Paint it" saves on.
pub var original: OwnDesign? = none

// A second call wipes nothing, since the page's claim about who ends chalking wouldn't see it.
pub fn open() {
  if @chalk is none { @chalk = Chalk() }
}

pub fn open_from(own: OwnDesign) {
  @chalk = Chalk.after(own.chalking)
  @name = own.name
  @original = own
}

pub fn forget_original() { @original = none }

pub fn follow(hand: Hand) {
  if edit @chalk is some(chalk) { chalk.follow(hand) }
}

pub fn undo() {
  if edit @chalk is some(chalk) { chalk.undo() }
}

pub fn rename(typed: Str) { @name = own_design.clipped(typed) }

pub fn discard() {
  @chalk = none
  @name = ""
  @original = none
}
