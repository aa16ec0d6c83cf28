// One chamber's sensing: which signals the pacemaker hears, and which of those it believes.

pub type Verdict =
  | believed          // a real beat
  | refractory        // heard, but too early to act on
  | noise             // heard, but too soon after another signal to have come from a heart
  | blanked           // not heard, since sensing was switched off
  | unsensed          // not heard, since the mode doesn't sense this chamber
  | in_safety_window  // heard in the ventricle, but it may be only an atrial pace's echo

pub type Channel {
  pub readonly last_beat_ms: Int = 0,      // when it last paced, or believed a signal
  pub readonly blanked_until_ms: Int = 0,  // the first millisecond at which sensing is back on

  // The noise window is open from the last signal that was heard, or from the end of a blanking
  // period that interrupted it. It's none until something has been heard.
  pub readonly window_start_ms: Int? = none,
}

pub fn Channel.new() -> Channel { Channel {} }

// The latest that the noise window starts from, until the next beat or signal.
pub spec fn Channel.latest_window_start_ms(self) -> Int {
  max(@blanked_until_ms, @window_start_ms else @blanked_until_ms)
}

pub fn Channel.hear(edit self, now_ms: Int, is_refractory: Bool, noise_window_ms: Int) -> Verdict {
  if now_ms < @blanked_until_ms { return :blanked }
  is_noise = @is_in_noise_window(now_ms, noise_window_ms)
  @window_start_ms = now_ms
  if is_noise { :noise } else if is_refractory { :refractory } else { :believed }
}

fn Channel.is_in_noise_window(self, now_ms: Int, noise_window_ms: Int) -> Bool {
  @window_start_ms is some(start) and now_ms < start + noise_window_ms
}

// Switches sensing off. A blanking period that's already running is never cut short.
pub fn Channel.blank(edit self, now_ms: Int, duration_ms: Int, noise_window_ms: Int) {
  @blanked_until_ms = max(@blanked_until_ms, now_ms + duration_ms)

  // Blanking hides noise, but doesn't end it. If the window closed meanwhile, the next burst would
  // pass for a beat, and steady noise could hold off pacing for good.
  if @is_in_noise_window(now_ms, noise_window_ms) { @window_start_ms = @blanked_until_ms }
}

pub fn Channel.record_beat(edit self, now_ms: Int) { @last_beat_ms = now_ms }
