// Like every figure, each of these stands on the origin, and gets its colors from styles/art.css.
// A wonder is made by adding parts, so that one thing can be several wonders at once.
import ../language/things { Thing }

view Pane(x: Int, y: Int) {
  <path class="glass fine" d="M{x - 5} {y} h10 v12 h-10 Z m5 0 v12 m-5 -6 h10"/>
}

view Door() {
  <path class="wood" d="M-6 0 v-13 a6 6 0 0 1 12 0 V0 Z"/>
  <circle class="gold flat" cx="3" cy="-8" r="1.1"/>
}

view Chimney(x: Int, y: Int) {
  <circle class="white flat smoke" cx={x + 4} cy={y - 3} r="4"/>
  <path class="stone" d="M{x} {y} h8 v16 h-8 Z"/>
}

pub view House(thing: Thing) {
  if thing.is_giant() {
    <Mansion/>
  } else if thing.paint() == :green {
    <Greenhouse/>
  } else {
    <Chimney x={11} y={-66}/>
    <path class="paint" d="M-27 0 v-36 h54 V0 Z"/>
    <path class="roof" d="M-34 -34 L-22 -58 H22 L34 -34 Z"/>
    <path
      class="faint"
      d="M-20 -50 q5 5 10 0 q5 5 10 0 q5 5 10 0 q5 5 10 0 M-25 -42 q5 5 10 0 q5 5 10 0 q5 5 10 0 q5 5 10 0 q5 5 10 0"
    />
    <Pane x={-17} y={-25}/>
    <Pane x={17} y={-25}/>
    <Door/>
  }
  if thing.is_giant() and thing.paint() == :green { <g transform="scale(0.8)"><Greenhouse/></g> }
}

view Mansion() {
  <Chimney x={-42} y={-55}/>
  <Chimney x={34} y={-55}/>
  <path class="paint" d="M-49 0 v-36 h98 V0 Z"/>
  <path class="roof" d="M-52 -35 l6 -12 h92 l6 12 Z"/>
  <path class="paint" d="M-22 0 v-54 h44 V0 Z"/>
  <path class="roof" d="M-27 -53 l9 -17 h36 l9 17 Z"/>
  for x in [-42, -29, 29, 42] {
    <Pane x={x} y={-31}/>
    <Pane x={x} y={-16}/>
  }
  for x in [-13, 0, 13] { <Pane x={x} y={-49}/> }
  <Door/>
  <path
    class="white"
    d="M-15 0 v-24 h4 V0 Z M11 0 v-24 h4 V0 Z M-19 -24 L0 -35 L19 -24 Z M-19 0 v-2 h38 v2 Z"
  />
}

view Greenhouse() {
  <path class="pale" d="M-30 0 v-34 L-16 -58 H16 L30 -34 V0 Z"/>
  <path
    class="paint fine"
    d="M-18 -8 q-14 -14 -6 -18 q4 2 6 10 q0 -24 7 -22 q4 12 -7 30 M18 -8 q-12 -20 -6 -32 q7 6 6 24 q4 -12 8 -10 q2 8 -8 18"
  />
  <path class="line fine" d="M-30 -34 h60 M-23 -46 h46 M-10 0 v-34 l5 -24 M10 0 v-34 l-5 -24"/>
  <path class="shade" d="M-31 0 v-9 h62 v9 Z"/>
  <Door/>
}

pub view Tower(thing: Thing) {
  if thing.has(:flying) {
    <path class="flame flicker" d="M-11 -2 Q-12 14 0 24 Q12 14 11 -2 Z"/>
    <path class="gold flat flicker" d="M-5 -2 Q-6 8 0 14 Q6 8 5 -2 Z"/>
    <path class="roof" d="M-14 -30 Q-30 -18 -27 5 L-14 -5 H14 L27 5 Q30 -18 14 -30 Z"/>
  }
  if thing.is_giant() { <CastleWalls/> }
  <path class="paint" d="M-17 0 L-14 -62 H14 L17 0 Z"/>
  if thing.has(:glowing) {
    <path class="roof" d="M-16 -21 l.5 -10 h31 l.5 10 Z M-15 -42 l.5 -10 h29 l.5 10 Z"/>
  }
  <path class="faint" d="M-12 -26 h7 M5 -33 h7 M-11 -55 h6 M8 -18 h5"/>
  <path class="glass" d="M-4 -38 v-9 a4 4 0 0 1 8 0 v9 Z"/>
  <Door/>
  if thing.has(:glowing) {
    <path class="beam flat" d="M0 -73 L-62 -88 v30 Z M0 -73 L62 -88 v30 Z"/>
    <path class="glass" d="M-9 -64 v-16 h18 v16 Z M0 -64 v-16"/>
    <path class="roof" d="M-13 -80 L0 -90 L13 -80 Z M-19 -60 v-6 h38 v6 Z"/>
  } else if thing.has(:flying) {
    <path class="roof" d="M-17 -60 Q-12 -80 0 -90 Q12 -80 17 -60 Z"/>
  } else {
    <path class="paint" d="M-19 -60 v-16 h8 v6 h7 v-6 h8 v6 h7 v-6 h8 v16 Z"/>
  }
}

view CastleWalls() {
  <path class="shade" d="M-36 0 v-28 h8 v-5 h6 v5 h44 v-5 h6 v5 h8 V0 Z"/>
  for x in [-39, 39] {
    <g transform="translate({x} 0)">
      <path class="gold fine" d="M0 -60 v-13 l9 3.5 l-9 3.5"/>
      <path class="paint" d="M-9 0 v-42 h18 V0 Z"/>
      <path class="roof" d="M-12 -42 L0 -63 L12 -42 Z"/>
      <path class="glass fine" d="M-3 -24 v-7 a3 3 0 0 1 6 0 v7 Z"/>
    </g>
  }
}

pub view Mill() {
  <path class="paint" d="M-22 0 L-13 -50 H13 L22 0 Z"/>
  <path class="roof" d="M-17 -49 Q-15 -68 0 -68 Q15 -68 17 -49 Z"/>
  <Door/>
  <g transform="translate(0 -53)">
    <g class="spin">
      for angle in [45, 135, 225, 315] {
        <path
          class="white fine"
          transform="rotate({angle})"
          d="M0 0 V-34 h10 v25 H0 m0 -8 h10 m0 -8 H0"
        />
      }
    </g>
    <circle class="wood" r="3.5"/>
  </g>
}

// The arch is `span` wide and `rise` high, so that it can be made to clear what's under it.
pub view Bridge(thing: Thing, span: F64, rise: F64) {
  half = span / 2.0
  bend = min(rise, half * 0.8)
  wall = half + 17.0

  if thing.has(:glowing) {
    for band in 0..5 {
      out = 2.0 + 3.5 * F64(band)
      <path
        class="band band-{band}"
        d="M{-half - out} 0 V{bend - rise} A{half + out} {bend + out} 0 0 1 {half + out} {bend - rise} V0"
      />
    }
    <path class="paint" d="M{-wall - 3.0} 0 v-10 h22 v10 Z M{wall + 3.0} 0 v-10 h-22 v10 Z"/>
  } else {
    <path
      class="paint"
      d="M{-wall - 3.0} 0 L{-wall} {-rise} Q0 {-rise - 22.0} {wall} {-rise} L{wall + 3.0} 0 H{half} V{bend - rise} A{half} {bend} 0 0 0 {-half} {bend - rise} V0 Z"
    />
    <path
      class="faint arch-stones"
      d="M{-half - 4.0} -4 V{bend - rise} A{half + 4.0} {bend + 4.0} 0 0 1 {half + 4.0} {bend - rise} V-4"
    />
    <path
      class="shade"
      d="M{-wall - 3.0} {-rise + 1.0} v-6 Q0 {-rise - 28.0} {wall + 3.0} {-rise - 5.0} v6 Q0 {-rise - 22.0} {-wall - 3.0} {-rise + 1.0} Z"
    />
  }
}

pub view Boat(thing: Thing) {
  if thing.has(:flying) {
    <path class="line fine" d="M-22 -16 L-26 -46 M22 -16 L26 -46 M0 -16 V-42"/>
    <path class="shade" d="M-28 -56 l-14 -15 v30 Z"/>
    <ellipse class="white" cx="2" cy="-56" rx="39" ry="19"/>
    <ellipse class="paint" cx="2" cy="-56" rx="39" ry="7"/>
  } else if thing.is_giant() {
    <Mast x={-22} top={-58}/>
    <Mast x={22} top={-54}/>
    <Mast x={0} top={-72}/>
  } else {
    <path class="gold fine" d="M0 -16 V-60 l-10 3 l10 3"/>
    <path class="white" d="M3 -54 Q22 -42 25 -22 H3 Z"/>
    <path class="pale" d="M-3 -48 L-21 -22 H-3 Z"/>
  }
  <Hull/>
}

view Mast(x: Int, top: Int) {
  <g transform="translate({x} {top})">
    <path class="gold fine" d="M0 {-14 - top} V0 l9 3 l-9 3"/>
    <path
      class="white"
      d="M-8 9 h16 q4 6 0 11 h-16 q4 -5 0 -11 Z M-11 22 h22 q5 {(-44 - top) / 2} 0 {-44 - top} h-22 q5 {(44 + top) / 2} 0 {44 + top} Z"
    />
  </g>
}

pub view Hull() {
  <path class="paint" d="M-35 -19 Q0 -14 37 -21 Q32 -3 20 0 H-22 Q-33 -4 -35 -19 Z"/>
  for x in [-14, 0, 14] { <circle class="glass fine" cx={x} cy="-9" r="2.6"/> }
}

pub view Teapot() {
  <circle class="white flat smoke" cx="35" cy="-44" r="4"/>
  <path class="shade" d="M-20 -36 C-44 -44 -44 -6 -20 -9 v-6 C-35 -13 -35 -35 -20 -30 Z"/>
  <path class="shade" d="M20 -26 Q29 -25 30 -39 h8 Q36 -10 20 -9 Z"/>
  <circle class="gold" cy="-51" r="3.5"/>
  <path class="shade" d="M-15 -41 Q0 -56 15 -41 Z"/>
  <path class="paint" d="M-16 0 C-32 -8 -28 -36 -15 -42 H15 C28 -36 32 -8 16 0 Z"/>
  for (x, y) in [(-14, -26), (0, -31), (14, -26), (-8, -13), (8, -13)] key x {
    <circle class="white flat" cx={x} cy={y} r="3.4"/>
  }
}
