// Draws one thing: its noun, and then a part for each thing that's said about it. A part that
// sticks out needs a line in extents.stet too.
import ../language/things { Thing }
import ../language/words { Noun }
import ./animals
import ./buildings
import ./nature
import ./shapes {
  Mouth, Opening, Shape, SignPlace, has_wings, neck_of, shape_of, sign_place, sign_radius,
}

pub view Figure(thing: Thing, opening: Opening = Opening {}) {
  shape = shape_of(thing)

  <Coat thing={thing}>
    <g transform="translate(0 {Opening {}.rise - opening.rise})">
      if thing.has(:glowing) {
        <ellipse
          class="halo flat"
          cy={-shape.height / 2.0}
          rx={shape.width * 0.85}
          ry={shape.height * 0.85}
        />
      }
      if has_wings(thing) { <Wings shape={shape}/> }
      if thing.mood == :festive { <Balloons shape={shape}/> }
    </g>
    <Body thing={thing} opening={opening}/>
    <g transform="translate(0 {Opening {}.rise - opening.rise})">
      if thing.has(:snowy) { <Snowfall shape={shape}/> }
      <Signs thing={thing}/>
    </g>
  </Coat>
}

// The part of a boat or a pond that's in front of what it holds.
pub view Rim(thing: Thing) {
  <Coat thing={thing}>
    if thing.noun == :boat { <buildings.Hull/> }
    if thing.noun == :pond { <nature.Shore/> }
  </Coat>
}

// A breach's left end, and a path from there to its right, with teeth that point down by this much.
fn torn_edge(breach: Mouth, teeth: Int, depth: F64) -> Text {
  step = breach.width / F64(2 * teeth)
  "{breach.x - breach.width / 2.0} {-breach.height} "
    + "l{step} {depth} l{step} {-depth} ".repeat(teeth)
}

// The dark inside of a thing that has burst, which is behind what comes out of it.
pub view Hole(thing: Thing, breach: Mouth) {
  <Coat thing={thing}>
    <path class="room" d="M{torn_edge(breach, 5, -9.0)} l-5 6 h{10.0 - breach.width} Z"/>
  </Coat>
}

fn top_color(thing: Thing) -> Literal {
  match thing.noun {
    :house | :mill => "roof"
    :hill if thing.is_giant() or thing.has(:glowing) => "rock"
    else => "paint"
  }
}

// The torn side that's in front. It has no outline where it joins the body, and hides no sign.
pub view Lip(thing: Thing, breach: Mouth) {
  neck = neck_of(thing)
  (left, right) = (neck.x - neck.width / 2.0, neck.x + neck.width / 2.0)
  bulge = (breach.width - neck.width) / 2.0
  y = -neck.height

  <Coat thing={thing}>
    <path
      class={top_color(thing)}
      d="M{left} {y} Q{left - bulge} {y} {torn_edge(breach, 6, 5.0)} Q{right + bulge} {y} {right} {y}"
    />
    <Signs thing={thing}/>
  </Coat>
}

// Tells the style sheet how to color and tilt what's inside it.
view Coat(thing: Thing, children: view()) {
  <g
    class="figure a-{thing.noun.name} paint-{thing.paint()?.name else "none"} mood-{thing.mood.name}"
    class.wonky={thing.has(:wonky)}
    class.glowing={thing.has(:glowing)}
    class.snowy={thing.has(:snowy)}
  >
    children()
  </g>
}

view Body(thing: Thing, opening: Opening = Opening {}) {
  <g class="body">
    match thing.noun {
      :house => <buildings.House thing={thing}/>
      :tower => <buildings.Tower thing={thing}/>
      :mill => <buildings.Mill/>
      :bridge => <buildings.Bridge thing={thing} span={opening.span} rise={opening.rise}/>
      :boat => <buildings.Boat thing={thing}/>
      :teapot => <buildings.Teapot/>
      :tree => <nature.Tree thing={thing} span={opening.span} rise={opening.rise}/>
      :hill => <nature.Hill thing={thing}/>
      :pond => <nature.Pond thing={thing}/>
      :cloud => <nature.Cloud thing={thing}/>
      :moon => <nature.Moon/>
      :duck => <animals.Duck/>
      :cat => <animals.Cat thing={thing}/>
      :dog => <animals.Dog/>
      :whale => <animals.Whale/>
    }
  </g>
}

view Signs(thing: Thing) {
  for index, purpose in thing.purposes.reversed() key index {
    <Sign noun={purpose} place={sign_place(thing, index)}/>
  }
}

// A gilt portrait of whoever the thing is for.
view Sign(noun: Noun, place: SignPlace) {
  owner = Thing { noun }
  shape = shape_of(owner)

  <g class="sign" transform="translate({place.x} {-place.y}) scale({place.scale})">
    <circle class="gold" r={sign_radius}/>
    <circle class="white fine" r="12.5"/>
    <g transform="scale({19.0 / max(shape.width, shape.height)}) translate(0 {shape.height / 2.0})">
      <Coat thing={owner}><Body thing={owner}/></Coat>
    </g>
  </g>
}

view Wings(shape: Shape) {
  for side in [-1, 1] {
    <g transform="scale({side} 1) translate({shape.width * 0.26} {-shape.height * 0.48})">
      <path class="white flap" d="M0 0 Q8 -24 32 -24 q0 8 -7 9 q3 7 -6 8 q0 8 -19 7 Z"/>
    </g>
  }
}

view Balloons(shape: Shape) {
  for index, side in [-0.5, -0.3, 0.45] key index {
    x = shape.width * side
    y = -shape.height * 0.8 - F64(index % 2) * 12.0 - 8.0
    <g class="balloon band-{index * 2}">
      <path class="line fine" d="M{x * 0.5} -12 Q{x} {y / 2.0} {x} {y}"/>
      <ellipse cx={x} cy={y - 8.0} rx="7" ry="8.5"/>
    </g>
  }
}

view Snowfall(shape: Shape) {
  for index, (x, y) in [(-0.45, 0.9), (-0.2, 1.15), (0.1, 1.0), (0.3, 1.2), (0.48, 0.8)] key index {
    <circle
      class="white flat flake"
      style.animation-delay="{-index * 700}ms"
      cx={shape.width * x}
      cy={-shape.height * y}
      r="2"
    />
  }
}

// What the figures refer to by id. It's drawn once for the whole page.
pub view Effects() {
  <svg class="effects" aria-hidden="true">
    <radialGradient id="halo">
      <stop offset="0.3" stop-color="#fff6a8" stop-opacity="0.95"/>
      <stop offset="1" stop-color="#fff6a8" stop-opacity="0"/>
    </radialGradient>
    // Snow lies on whatever part of a figure has open sky just above it.
    <filter id="snow" x="-50%" y="-20%" width="200%" height="140%">
      <feOffset in="SourceAlpha" dy="9" result="lowered"/>
      <feMorphology in="SourceAlpha" operator="erode" radius="1"/>
      <feComposite in2="lowered" operator="out" result="ledges"/>
      <feFlood flood-color="white"/>
      <feComposite in2="ledges" operator="in"/>
      <feComposite in2="SourceGraphic" operator="over"/>
    </filter>
  </svg>
}
