// What the pacemaker did in one millisecond, and the labels that report it.
part of pacemaker

pub data Tick {
  atrial_signal: Verdict? = none,
  ventricular_signal: Verdict? = none,
  paces: Pulses = Pulses {},
  starts_mode_switch: Bool = false,
  ends_mode_switch: Bool = false,
  has_new_settings: Bool = false,
}

fn Tick.atrial_beat(self) -> Beat? {
  if @paces.atrium { return :paced_atrial }
  if @atrial_signal == :believed { :sensed_atrial } else { none }
}

fn Tick.ventricular_beat(self) -> Beat? {
  if @paces.ventricle or @ventricular_signal == :believed { :ventricular } else { none }
}

// The claims use these, so that they share no helper with the code.
spec fn Tick.has_atrial_beat(self) -> Bool { @paces.atrium or @atrial_signal == :believed }

spec fn Tick.has_ventricular_beat(self) -> Bool {
  @paces.ventricle or @ventricular_signal == :believed
}

table atrial_label(verdict: Verdict) -> Label {
  :believed         => :atrial_sense
  :refractory       => :atrial_refractory
  :noise            => :atrial_noise
  :blanked          => :atrial_blanked
  :unsensed         => :atrial_unsensed
  :in_safety_window => panic("the atrium has no safety window")
}

table ventricular_label(verdict: Verdict) -> Label {
  :believed         => :ventricular_sense
  :refractory       => :ventricular_refractory
  :noise            => :ventricular_noise
  :blanked          => :ventricular_blanked
  :unsensed         => :ventricular_unsensed
  :in_safety_window => :ventricular_in_safety_window
}

// Lists what happened, in order.
pub fn Tick.labels(self) -> List<Label> {
  claim result == @labels_due()
  claim result.has(:atrial_pace) == @paces.atrium
  claim result.has(:ventricular_pace) == @paces.ventricle
  claim result.has(:atrial_sense) == (@atrial_signal == :believed)
  claim result.has(:ventricular_sense) == (@ventricular_signal == :believed)

  var labels = List<Label>()
  if @atrial_signal is some(verdict) { labels.push(atrial_label(verdict)) }
  if @ventricular_signal is some(verdict) { labels.push(ventricular_label(verdict)) }
  if @paces.atrium { labels.push(:atrial_pace) }
  if @paces.ventricle { labels.push(:ventricular_pace) }
  if @starts_mode_switch { labels.push(:mode_switch_on) }
  if @ends_mode_switch { labels.push(:mode_switch_off) }
  if @has_new_settings { labels.push(:settings_changed) }
  labels
}
