import ./figure { Figure, Hole, Lip, Rim }
import ./pictures { Picture }

pub view Drawing(picture: Picture) {
  for index, piece in picture.pieces key index {
    // Outlines grow more slowly than their figures, as if one pen had drawn them all.
    <g
      transform="translate({piece.x} {-piece.y}) scale({piece.scale})"
      stroke-width={1.5 / piece.scale.sqrt()}
    >
      match piece.part {
        :figure(thing, opening) => <Figure thing={thing} opening={opening}/>
        :rim(thing) => <Rim thing={thing}/>
        :hole(thing, breach) => <Hole thing={thing} breach={breach}/>
        :lip(thing, breach) => <Lip thing={thing} breach={breach}/>
        :cutaway(width, height) => <rect
          class="room"
          x={-width / 2.0}
          y={-height}
          width={width}
          height={height}
          rx="8"
        />
        :trestle(width, height) => <Trestle width={width} height={height}/>
      }
    </g>
  }
}

view Trestle(width: F64, height: F64) {
  left = -width / 2.0

  <path class="wood" d="M{left} 0 v{-height} h4 V0 Z M{-left} 0 v{-height} h-4 V0 Z"/>
  <rect class="wood" x={left - 2.0} y={-height} width={width + 4.0} height="4" rx="1"/>
}

// A picture by itself, as large as its box allows.
pub view Sketch(picture: Picture, label: Str) {
  // Half of the air beneath is kept, for flames and lightning.
  bottom = picture.air / 2.0
  side = max(max(picture.width, picture.height - bottom), 50.0) + 16.0
  top = -(picture.height + bottom + side) / 2.0

  <svg class="art sketch" viewBox="{-side / 2.0} {top} {side} {side}" role="img" aria-label={label}>
    <Drawing picture={picture}/>
  </svg>
}
