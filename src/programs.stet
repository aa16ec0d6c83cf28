// The settings that consoles have asked for. The pacemaker takes them up at its next beat.
import ./timing { Changes, Contradiction, Settings }

// Identifies one connection. An id is never used again.
pub data ConsoleId { number: Int }

pub data Temporary { owner: ConsoleId, settings: Settings }

pub type Programs {
  pub readonly permanent: Settings = timing.nominal,
  pub readonly temporary: Temporary? = none,
}
  // Temporary settings never become permanent.
  claim every method except [change_permanent] { @permanent == old @permanent }

pub type Rejection = contradictory(Contradiction) | temporary_in_use

pub fn Programs.new() -> Programs { Programs {} }

// Whether the console may set or end the temporary settings, since there are none or they're its
// own.
pub spec fn Programs.is_open_to(self, console: ConsoleId) -> Bool {
  @temporary is none or @temporary?.owner == console
}

// The settings that the next cycle is to use.
pub fn Programs.wanted(self) -> Settings {
  claim if @temporary is some(held) { result == held.settings } else { result == @permanent }

  @temporary?.settings else @permanent
}

// This is refused under temporary settings, since it would seem to succeed and have no effect.
pub fn Programs.change_permanent(edit self, changes: Changes) fails Rejection {
  claim if fails or old @temporary is not none { self == old self }
  claim succeeds == (old @temporary is none and changes.over(old @permanent).is_consistent())
  claim if succeeds {
    @temporary is none and @permanent == changes.over(old @permanent)
  }

  if @temporary is not none { fail :temporary_in_use }
  @permanent = apply(changes, @permanent)
}

// The changes build on the console's own temporary settings, if it has any.
pub fn Programs.change_temporary(edit self, console: ConsoleId, changes: Changes) fails Rejection {
  claim if fails { self == old self }
  claim succeeds
    == ((old self).is_open_to(console) and changes.over((old self).wanted()).is_consistent())
  claim if succeeds { @temporary is some(held) and held.owner == console }
  claim if succeeds { @wanted() == changes.over((old self).wanted()) }

  if @is_held_against(console) { fail :temporary_in_use }
  @temporary = Temporary { owner: console, settings: apply(changes, @wanted()) }
}

pub fn Programs.revert(edit self, console: ConsoleId) fails Rejection {
  claim succeeds == (old self).is_open_to(console)
  claim if succeeds { @temporary is none and @wanted() == old @permanent } else { self == old self }

  if @is_held_against(console) { fail :temporary_in_use }
  @temporary = none
}

// Ends the temporary settings of a console that has gone. It's safe to repeat.
pub fn Programs.release(edit self, console: ConsoleId) {
  claim if old @temporary is some(held) and held.owner != console {
    self == old self
  } else {
    @temporary is none and @wanted() == old @permanent
  }

  if not @is_held_against(console) { @temporary = none }
}

fn Programs.is_held_against(self, console: ConsoleId) -> Bool {
  @temporary is some(held) and held.owner != console
}

fn apply(changes: Changes, base: Settings) -> Settings fails Rejection {
  changes.applied_to(base) catch contradiction { fail :contradictory(contradiction) }
}
