// Decides whether the atrium is racing.
//
// A fast beat adds one to a score, and a slow one takes one off. Racing begins when the score is
// full and ends when it's empty, so a few odd beats change nothing in either direction.
import ./timing { Settings }

const full_score = 8

pub type Score = Int where 0 <= it <= full_score

pub type RateWatch {
  pub readonly last_sensed_ms: Int,  // the last `AS` or `AR`, or else the mode's start
  pub readonly score: Score = 0,
  pub readonly is_racing: Bool = false,
}
  claim if @is_racing { @score > 0 } else { @score < full_score }

// A new watch acts as if the atrium had just beaten.
pub fn RateWatch.new(now_ms: Int) -> RateWatch { RateWatch { last_sensed_ms: now_ms } }

pub fn RateWatch.count_signal(edit self, now_ms: Int, is_refractory: Bool, settings: Settings) {
  is_fast = settings.is_racing_interval(now_ms - @last_sensed_ms)
  @last_sensed_ms = now_ms

  // Blanking can hide one racing beat in every cycle, which makes the next one look slow. If that
  // canceled out the fast ones, the mode would never switch.
  if is_refractory and not is_fast and not @is_racing { return }
  @count(is_fast)
}

// An atrium that needs pacing isn't racing.
pub fn RateWatch.count_pace(edit self) { @count(is_fast: false) }

fn RateWatch.count(edit self, is_fast: Bool) {
  @score = if is_fast { min(@score + 1, full_score) } else { max(@score - 1, 0) }
  if @score == full_score { @is_racing = true }
  if @score == 0 { @is_racing = false }
}
