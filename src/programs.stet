// The settings that consoles have asked for. The pacemaker takes them up at its next beat.
import ./timing { Changes, Contradiction, Settings }

// Identifies one connection. An id is never used again.
pub data ConsoleId { number: Int }

pub data Temporary { owner: ConsoleId, settings: Settings }

pub type Programs {
  pub readonly permanent: Settings = timing.nominal,
  pub readonly temporary: Temporary? = none,
}

pub type Rejection = contradictory(Contradiction) | temporary_in_use

pub fn Programs.new() -> Programs { Programs {} }

// The settings that the next cycle is to use.
pub fn Programs.wanted(self) -> Settings { @temporary?.settings else @permanent }

// This is refused under temporary settings, since it would seem to succeed and have no effect.
pub fn Programs.change_permanent(edit self, changes: Changes) fails Rejection {
  if @temporary is not none { fail :temporary_in_use }
  @permanent = apply(changes, @permanent)
}

// The changes build on the console's own temporary settings, if it has any.
pub fn Programs.change_temporary(edit self, console: ConsoleId, changes: Changes) fails Rejection {
  if @is_held_against(console) { fail :temporary_in_use }
  @temporary = Temporary { owner: console, settings: apply(changes, @wanted()) }
}

pub fn Programs.revert(edit self, console: ConsoleId) fails Rejection {
  if @is_held_against(console) { fail :temporary_in_use }
  @temporary = none
}

// Ends the temporary settings of a console that has gone. It's safe to repeat.
pub fn Programs.release(edit self, console: ConsoleId) {
  if not @is_held_against(console) { @temporary = none }
}

fn Programs.is_held_against(self, console: ConsoleId) -> Bool {
  @temporary is some(held) and held.owner != console
}

fn apply(changes: Changes, base: Settings) -> Settings fails Rejection {
  changes.applied_to(base) catch contradiction { fail :contradictory(contradiction) }
}
