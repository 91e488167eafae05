import ../language/things { Thing }

// The leaves are `span` wide and start `rise` above the ground, so that they can shelter things.
pub view Tree(thing: Thing, span: F64, rise: F64) {
  // A wide tree's trunk stands to one side, out of the way.
  root = 24.0 - span / 2.0

  <path
    class="wood"
    d="M{root - 8.0} 0 Q{root - 4.0} {-rise * 0.7} -5 {-rise - 12.0} h11 Q{root + 4.0} {-rise * 0.7} {root + 8.0} 0 Z"
  />
  <g transform="translate(0 {-rise})">
    <path
      class="paint"
      transform="scale({(span + 20.0) / 68.0} 1)"
      d="M-16 -3 A14 14 0 0 1 -25 -28 A15 15 0 0 1 -7 -45 A16 16 0 0 1 21 -34 A16 16 0 0 1 16 -3 Q8 3 0 -2 Q-8 3 -16 -3 Z"
    />
    <path class="faint" d="M-19 -17 q4 5 8 0 M-6 -32 q4 5 8 0 M9 -16 q4 5 8 0"/>
  </g>
  if thing.is_tiny() { <path class="water" d="M-24 -10 h48 l-6 12 h-36 Z"/> }
}

pub view Hill(thing: Thing) {
  if thing.has(:glowing) {
    <circle class="stone flat smoke" cy="-72" r="7"/>
    <path class="flame" d="M-8 -60 l-7 -13 l10 6 l5 -11 l5 11 l10 -6 l-7 13 Z"/>
    <path class="rock" d="M-50 0 Q-24 -24 -13 -62 H13 Q24 -24 50 0 Z"/>
    <path
      class="flame"
      d="M-13 -62 H13 l5 16 q-5 6 -8 -3 q-1 22 -7 20 q-5 0 -5 -17 q-5 12 -9 0 q-5 5 -7 0 Z"
    />
  } else if thing.is_giant() {
    <path class="rock" d="M0 0 L27 -46 L52 0 Z"/>
    <path class="rock" d="M-52 0 L-7 -68 H7 L38 0 Z"/>
    <path class="white" d="M-7 -68 H7 l10 22 l-9 -4 l-6 8 l-8 -8 l-15 4 Z"/>
    <path class="faint" d="M2 -38 l-7 14 l8 10 M-26 -16 l-5 9"/>
  } else {
    <path class="paint" d="M-50 0 C-34 -12 -32 -40 0 -40 C32 -40 34 -12 50 0 Z"/>
    <path class="faint" d="M-20 -12 l2 -6 l2 6 l3 -5 M8 -24 l2 -6 l2 6 l3 -5 M20 -6 l2 -6 l2 6"/>
    for (x, y) in [(-9, -26), (3, -9), (-30, -6)] key x {
      <circle class="white flat" cx={x} cy={y} r="1.8"/>
    }
  }
}

pub view Pond(thing: Thing) {
  <path class="line" d="M34 -14 v-16 M39 -12 l3 -13"/>
  <path class="wood fine" d="M32 -28 v-7 a2 2 0 0 1 4 0 v7 Z"/>
  <ellipse class="paint" cy="-11" rx="46" ry="12"/>
  if thing.has(:snowy) {
    <path class="faint" d="M0 -13 c-34 -14 -34 10 0 0 s34 10 0 0"/>
  } else {
    <path class="ripple" d="M-30 -14 q4 3 8 0 q4 3 8 0 M10 -17 q4 3 8 0"/>
  }
  <Shore/>
}

// The near half of a pond, which hides the feet of whatever is in it.
pub view Shore() {
  <path class="paint flat" d="M-44 -10 q11 3 22 0 t22 0 t22 0 t22 0 A44 10 0 0 1 -44 -10 Z"/>
  <path class="ripple" d="M-22 -10 q11 -3 22 0 t22 0"/>
  <path class="line" d="M-46 -11 a46 12 0 0 0 92 0"/>
}

pub view Cloud(thing: Thing) {
  if thing.has(:glowing) {
    <path class="gold flicker" d="M-2 -4 l-8 15 h8 l-4 13 l16 -18 h-8 l6 -10 Z"/>
  }
  <path
    class="paint"
    d="M-27 0 A12 12 0 0 1 -26 -24 A17 17 0 0 1 5 -30 A13 13 0 0 1 26 -23 A11.5 11.5 0 0 1 28 0 Z"
  />
  <path class="faint" d="M-26 -24 q6 0 9 4 M26 -23 q-5 0 -8 4"/>
}

pub view Moon() {
  <circle class="paint" cy="-26" r="26"/>
  for (x, y, radius) in [(-11, -40, 4), (13, -39, 3), (16, -14, 3)] key x {
    <circle class="shade flat" cx={x} cy={y} r={radius}/>
  }
  <path class="line" d="M-14 -26 q4 4 8 0 M6 -26 q4 4 8 0 M-4 -16 q4 4 8 0"/>
}
