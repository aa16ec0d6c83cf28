// One chamber's sensing: which signals the pacemaker hears, and which of those it believes.

pub type Verdict =
  | believed    // a real beat
  | refractory  // heard, but too early to act on
  | blanked     // not heard, since sensing was switched off

pub type Channel {
  pub readonly last_beat_ms: Int = 0,      // when it last paced, or believed a signal
  pub readonly blanked_until_ms: Int = 0,  // the first millisecond at which sensing is back on
}

pub fn Channel.new() -> Channel { Channel {} }

pub fn Channel.hear(self, now_ms: Int, is_refractory: Bool) -> Verdict {
  if now_ms < @blanked_until_ms { return :blanked }
  if is_refractory { :refractory } else { :believed }
}

// Switches sensing off. A blanking period that's already running is never cut short.
pub fn Channel.blank(edit self, now_ms: Int, duration_ms: Int) {
  @blanked_until_ms = max(@blanked_until_ms, now_ms + duration_ms)
}

pub fn Channel.record_beat(edit self, now_ms: Int, blanking_ms: Int) {
  @last_beat_ms = now_ms
  @blank(now_ms, blanking_ms)
}
