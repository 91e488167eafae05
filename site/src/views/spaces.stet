// The spaces along the streets, the tiles on them, and the cursor.
import ../play
import ../language/words { Tile }
import ../town/editor { Carried }
import ../town/streets { Cell }
import ../town/survey { is_idle }
import ../town/units { cell_height, cell_width }
import ./hand
import ./landscape { corner_of }
import ./presses

fn id_of(cell: Cell) -> HtmlName { "space-{cell.column}-{cell.row}" }

pub fn focus_cursor() { Window.focus(id_of(play.editor.cursor.cell())) }

// On the map the cursor is the only sign of the focus, so the two have to move together.
task keep_focus_on_cursor {
  restart on play.editor.cursor

  if not Window.find(".space:focus", "id").is_empty() { focus_cursor() }
}

pub view Space(cell: Cell) {
  live tile = play.board.tile(cell)
  live address = play.spots_in(cell).map(spot => "{spot.street.title} {spot.at + 1}, ").join("")

  // Dragging a tile mustn't pan the map, and picking a crossing twice mustn't zoom it. Elsewhere a
  // finger may still pan or pinch, since it lifts a tile only by resting on it.
  fn press(event: PointerEvent) {
    if not event.touch or play.spots_in(cell).size > 1 { event.stop_propagation() }
    if @tile is some(tile) { hand.grab(Carried { tile, from: cell }, event) }
    presses.begin()
  }

  <g
    class="space"
    role="button"
    aria-label="{@address}{@tile?.title() else "empty"}"
    transform={corner_of(cell)}
    id={id_of(cell)}
    tabindex={if cell == play.editor.cursor.cell() { 0 } else { -1 }}
    on.pointerdown={press(event)}
    on.pointermove={if hand.carried is not none { event.stop_propagation() }}
    on.click={if presses.should_heed(event) { play.pick(cell) }}
    on.keydown.enter={play.pick(cell)}
    on.keydown.space.prevent={play.pick(cell)}
  >
    <rect class="paving" x="3" y="3" width={cell_width - 6.0} height={cell_height - 6.0} rx="7"/>
    if @tile is some(tile) {
      <LaidTile key={tile.face()} tile={tile} is_idle={is_idle(play.readings, cell)}/>
    }
  </g>
}

view LaidTile(tile: Tile, is_idle: Bool) {
  <g class="laid kind-{tile.kind()}" class.idle={is_idle}>
    <rect class="edge" x="2" y="5" width={cell_width - 4.0} height={cell_height - 7.0} rx="7"/>
    <rect class="face" x="2" y="1" width={cell_width - 4.0} height={cell_height - 7.0} rx="7"/>
    // In most fonts the longest word is wider than a tile, so it's given its width.
    <text
      x={cell_width / 2.0}
      y="25"
      textLength={if tile == :matching { some(cell_width - 12.0) } else { none }}
      lengthAdjust="spacingAndGlyphs"
    >
      {tile.face()}
    </text>
  </g>
}

// A ring round an empty space, or a bar at the edge of a tile where the next will be slipped in.
pub view Cursor() {
  spot = play.shown.cursor
  is_across = spot.street.is_across
  is_empty = play.board.tile(spot.cell()) is none
  side = if spot.at == spot.street.length { 1.0 } else { 0.0 }

  <g class="cursor" transform={corner_of(spot.cell())}>
    if is_empty or play.shown.is_picked {
      <rect x="1" y="1" width={cell_width - 2.0} height={cell_height - 2.0} rx="8"/>
    }
    if is_empty {
      <path
        d={if is_across { "M27 22 h18 m-7 -7 l7 7 l-7 7" } else { "M36 13 v18 m-7 -7 l7 7 l7 -7" }}
      />
    } else if is_across {
      <path class="caret" d="M{side * cell_width} -4 v52"/>
    } else {
      <path class="caret" d="M-4 {side * cell_height} h80"/>
    }
  </g>
}
