// Musical signs, drawn as paths because few devices have a music font. Each is centered on 0, 0.

// Its curl goes around the G line.
pub view TrebleClef() {
  <path
    class="clef"
    d="M1 4 C-5 2 -4 -7 2 -7 C10 -7 11 7 1 8 C-10 9 -13 -4 -4 -12 C2 -17 6 -22 4 -31 C3 -35 -3 -30 -2 -21 L4 14 C5 21 -3 22 -4 17"
  />
  <circle cx="-2.4" cy="16" r="2.5"/>
}

pub view Accidental(alteration: Int) {
  for i in 0..max(1, alteration.abs()) {
    <g class="accidental" transform="translate({i * -7} 0)">
      if alteration > 0 {
        <path d="M-1.4 -9 V10 M1.4 -10 V9"/>
        <path class="thick" d="M-3.5 -2.4 L3.5 -4.4 M-3.5 4.4 L3.5 2.4"/>
      } else if alteration < 0 {
        <path d="M-2 -14 V4.5 C5 0 4 -6 -2 -2 M-2 4.5 C4 0 3 -5 -2 -2"/>
      } else {
        <path d="M-2 -10 V4.5 M2 -4.5 V10"/>
        <path class="thick" d="M-2 -2.6 L2 -3.8 M-2 3.8 L2 2.6"/>
      }
    </g>
  }
}

pub view Rest(flags: Int, is_long: Bool) {
  if is_long {
    <rect x="-5" y="-4" width="10" height="4"/>
  } else if flags == 0 {
    <path class="thick" d="M-2 -11 L3 -5 L-1.5 0 L3 6 C-3 4 -4 8 0 11"/>
  } else {
    <path d="M-2 -3 Q1 -1 3.5 -5 L-0.5 9"/>
    for i in 0..flags { <circle cx="-2" cy={i * 6 - 4} r="2"/> }
  }
}

// It hangs from the tip of a stem that points up.
pub view Flag() { <path class="flag" d="M0 0 C1 6 10 8 5 19 C7 11 2 9 0 7 Z"/> }
