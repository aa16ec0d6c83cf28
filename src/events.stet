// What passes between the heart and the pacemaker, and the labels that a console sees it by.

// The chambers in which something happens during one millisecond.
pub data Pulses { atrium: Bool = false, ventricle: Bool = false }

pub table Label                | code: Str {
  atrial_pace                  | "AP"
  atrial_sense                 | "AS"
  atrial_refractory            | "AR"
  atrial_noise                 | "AN"
  atrial_blanked               | "AB"
  atrial_unsensed              | "AU"
  ventricular_pace             | "VP"
  ventricular_sense            | "VS"
  ventricular_refractory       | "VR"
  ventricular_noise            | "VN"
  ventricular_blanked          | "VB"
  ventricular_unsensed         | "VU"
  ventricular_in_safety_window | "VX"
  mode_switch_on               | "MS_ON"
  mode_switch_off              | "MS_OFF"
  settings_changed             | "SET"
}
