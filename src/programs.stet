// The settings that consoles have asked for. The pacemaker takes them up at its next beat.
import ./timing { Changes, Contradiction, Settings }

pub type Programs { pub readonly permanent: Settings = timing.nominal }

pub type Rejection = contradictory(Contradiction)

pub fn Programs.new() -> Programs { Programs {} }

// The settings that the next cycle is to use.
pub fn Programs.wanted(self) -> Settings { @permanent }

pub fn Programs.change_permanent(edit self, changes: Changes) fails Rejection {
  @permanent = apply(changes, @permanent)
}

fn apply(changes: Changes, base: Settings) -> Settings fails Rejection {
  changes.applied_to(base) catch contradiction { fail :contradictory(contradiction) }
}
