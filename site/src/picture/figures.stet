// The small drawings. Each is centered on the origin, and its colors are in figures.css.
import ../rules/scene { Outlook }

pub const countdown_size = 19.0

const stone_outline =
  "M -19 -3 Q -18 -16 -5 -18 Q 9 -20 16 -11 Q 22 -1 17 10 Q 11 19 -2 18 Q -20 15 -19 -3 Z"

// `turn` is in degrees, so that no two stones look alike.
pub view Stone(outlook: Outlook, turn: Int = 0, is_stood_on: Bool = false) {
  <g class="stone" class.sunk={outlook is :under_water} class.sinking={outlook is :dry_for(0..=3)}>
    <g class="rock">
      <path class="flank" d={stone_outline} transform="translate(0 4) rotate({turn})"/>
      <path class="top" d={stone_outline} transform="rotate({turn})"/>
    </g>
    <g class="pool">
      <circle r="19"/>
      <path d="M -9 -3 q 3 -4 6 0 t 6 0 t 6 0 M -9 5 q 3 -4 6 0 t 6 0 t 6 0"/>
    </g>
    if outlook is :dry_for(minutes) {
      <text class="countdown" font-size={countdown_size} y={if is_stood_on { 7 } else { 0 }}>
        "{minutes}"
      </text>
    }
  </g>
}

// The angles are in degrees: the way downstream, and the ways down its open and its shut branch.
pub view Gate(downstream: F64, open: F64, shut: F64) {
  <g class="door" style.rotate="{shut.round()}deg">
    <path class="arms" d="M 33 -14 L 0 0 L 33 14"/>
    <rect x="31" y="-20" width="9" height="40" rx="3"/>
    <path class="stripes" d="M 32 -7 h 7 M 32 7 h 7"/>
  </g>
  <g transform="rotate({downstream.round()})">
    <rect class="deck" x="-11" y="-40" width="22" height="80" rx="3"/>
    <path class="planks" d="M -11 -31 h 22 M -11 -22 h 22 M -11 22 h 22 M -11 31 h 22"/>
  </g>
  <g class="wheel" style.rotate="{open.round()}deg">
    <circle r="16"/>
    <path d="M -8 0 H 8 M 2 -6 L 8 0 L 2 6"/>
  </g>
}

pub view Footprint() { <circle class="footprint" r="9"/> }

pub view Flag(is_taken: Bool = false) {
  <g class={if is_taken { "taken" } else { "marker" }}>
    <path class="pole" d="M 0 0 V -36"/>
    <path class="pennant" d="M 1 -37 L 26 -28 L 1 -18 Z"/>
  </g>
}

pub view Tent() {
  <ellipse class="knoll-side" cx="2" cy="15" rx="35" ry="17"/>
  <ellipse class="knoll" cx="2" cy="8" rx="34" ry="16"/>
  <ellipse class="shadow" cx="3" cy="13" rx="28" ry="5"/>
  <path class="canvas-side" d="M -7 -19 L 13 -17 L 28 10 L 10 13 Z"/>
  <path class="canvas" d="M -7 -19 L 10 13 H -24 Z"/>
  <path class="doorway" d="M -7 -6 L 0 13 H -14 Z"/>
}

pub view Surveyor(carried: Int = 0) {
  for marker in 0..carried {
    <g class="carried" transform="translate(-11 -24) rotate({-8 - marker * 15}) scale(-0.5 0.65)">
      <Flag/>
    </g>
  }
  <ellipse class="shadow" cy="3" rx="12" ry="4.5"/>
  <path class="legs" d="M -4 -12 V 1 h -2 M 4 -12 V 1 h 2"/>
  <path class="staff" d="M 15 2 V -46"/>
  <path class="staff-bands" d="M 15 2 V -46"/>
  <rect class="pack" x="-15" y="-29" width="10" height="16" rx="4"/>
  <path class="jacket" d="M -9 -10 L -7 -27 Q 0 -33 7 -28 L 15 -23 L 14 -18 L 8 -20 L 9 -10 Z"/>
  <path class="plait" d="M -5 -36 Q -11 -32 -8 -23"/>
  <circle class="face" cy="-35" r="6.5"/>
  <path class="hat" d="M -11 -37 L -6 -40 Q -6 -47 0 -47 Q 6 -47 6 -40 L 11 -37 Z"/>
}

// Crosses out a spot. If that shows a number, the cross is left open in the middle.
pub view Cross(has_number: Bool = false) {
  gap = if has_number { 10 } else { 0 }
  arms = [(-1, -1), (1, -1), (-1, 1), (1, 1)]
    .map(((x, y)) => "M {x * 22} {y * 22} L {x * gap} {y * gap}")
    .join(" ")

  <path class="cross-edge" d={arms}/>
  <path class="cross" d={arms}/>
}

// A tag for the minutes that a stone would gain or lose.
pub view Gain(minutes: Int) {
  <g class="gain" class.loss={minutes < 0} transform="translate(0 29)">
    <rect x="-20" y="-11" width="40" height="22" rx="11"/>
    <text>
      if minutes < 0 { "−{-minutes}" } else { "+{minutes}" }
    </text>
  </g>
}
