// The country that the streets lie in, with its roads, their names and the bunting.
import ../town/streets { Cell, Street }
import ../town/units { cell_height, cell_width }

pub fn corner_of(cell: Cell) -> Text {
  "translate({F64(cell.column) * cell_width} {F64(cell.row) * cell_height})"
}

// The country runs well past the town, to fill a frame of any shape.
pub view Landscape(streets: [Street], horizon_drop: Int) {
  <g class="landscape" aria-hidden="true">
    <pattern id="meadow" width="190" height="130" patternUnits="userSpaceOnUse">
      <path class="tuft" d="M24 30 l-3 -6 m3 6 v-8 m0 8 l4 -6 M130 96 l-3 -6 m3 6 v-8 m0 8 l4 -6"/>
      <path class="daisies" d="M96 22 h0 m7 5 h0 M48 104 h0 M168 58 h0"/>
    </pattern>
    <g transform="translate(0 {horizon_drop})">
      <rect class="sky" x="-1500" y="-1500" width="4080" height="1600"/>
      for (x, y) in [(90, 26), (470, 24), (850, 30)] key x {
        <path class="wisp" d="M{x} {y} a9 9 0 0 1 10 -11 a15 15 0 0 1 28 -2 a11 11 0 0 1 18 13 Z"/>
      }
      <path class="far-hills" d="M-1500 60 q150 -44 300 0 {"t300 0 ".repeat(13)} V200 H-1500 Z"/>
      <path class="grass" d="M-1500 72 q210 -22 420 0 {"t420 0 ".repeat(9)} V2200 H-1500 Z"/>
      <rect fill="url(#meadow)" x="-1500" y="90" width="4080" height="570"/>
    </g>
    <rect class="sea" x="-1500" y="660" width="4080" height="1540"/>
    <path class="waves" d="M130 676 {"q6 5 12 0 q6 5 12 0 m70 0 ".repeat(14)}"/>
    for street in streets { <Road street={street} is_curb={true}/> }
    for street in streets { <Road street={street} is_curb={false}/> }
  </g>
}

view Road(street: Street, is_curb: Bool) {
  <g transform={corner_of(street.cell(0))} class={if is_curb { "curb" } else { "road" }}>
    if street.is_across {
      <rect x="-1500" width="4080" height={cell_height}/>
    } else {
      <rect width={cell_width} height={F64(street.length) * cell_height} rx="8"/>
    }
  </g>
}

// A name that's below its street leaves this much `room` above itself.
pub view StreetName(street: Street, room: Int) {
  <g class="street-name" aria-hidden="true" transform={corner_of(street.cell(0))}>
    if street.is_across {
      <text x="4" y={cell_height + F64(room) + 18.0}>{street.title}</text>
    } else {
      <text x={cell_width / 2.0} y="-10" text-anchor="middle">{street.title}</text>
    }
  </g>
}

pub view Bunting() {
  <g class="bunting" aria-hidden="true">
    for flag in 0..70 {
      sag = 22.0 * (F64(flag) * 0.314).sin().abs()
      <path class="band-{flag % 5}" d="M{flag * 27 - 405} {sag - 6.0} h25 l-12.5 24 Z"/>
    }
    for burst in 0..7 {
      <circle
        class="band-{burst % 5}"
        style.animation-delay="{burst * 370}ms"
        cx={90 + burst * 3 % 7 * 150}
        cy={50 + burst % 3 * 14}
        r="34"
      />
    }
  </g>
}
