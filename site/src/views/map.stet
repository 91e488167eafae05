import page
import extra/zoomable { Zoom, Zoomable }
import ../art/drawing { Drawing }
import ../art/people { Person }
import ../game
import ../language/words { Tile }
import ../town/plots { cell_height, cell_width }
import ../town/scenes { Scene }
import ../town/streets { Cell, columns, paved_cells, rows }
import ../town/survey { is_idle }
import ../town/editor { Carried }
import ./hand
import ./landscape { Bunting, Fence, Landscape, corner_of }
import ./reader { MapBrackets }

pub view TownMap() {
  var zoom = Zoom(scale: if Window.matches_media("(max-width: 760px)") { 2.3 } else { 1.0 })

  // When it's zoomed in, the view keeps up with the cursor.
  task follow_cursor {
    restart on game.editor.cursor

    if @zoom.scale == 1.0 { return }
    await next_draw()
    frame = page.rect(".map") else return
    ring = page.rect(".space[tabindex='0']") else return
    is_in_view = 0.0 <= ring.x - frame.x <= frame.width - ring.width
      and 0.0 <= ring.y - frame.y <= frame.height - ring.height
    if is_in_view { return }
    cell = game.editor.cursor.cell()
    @zoom = Zoom(@zoom.scale, (F64(cell.column) + 0.5) / F64(columns), F64(cell.row) / F64(rows))
  }

  <div class="map">
    <Zoomable label="Map" zoom={edit @zoom} most={4.0} fills={true}><TownPlan/></Zoomable>
  </div>
}

view TownPlan() {
  <svg viewBox="-12 -6 1104 692" role="group" aria-label="The town">
    <Landscape/>
    <rect
      id="town-grid"
      fill="none"
      width={F64(columns) * cell_width}
      height={F64(rows) * cell_height}
    />
    if game.town.is_complete() { <Bunting/> }
    <g class="art">
      <Fences/>
      for scene in game.scenes key (scene.street, scene.first, scene.caption) {
        <Building scene={scene}/>
      }
    </g>
    for cell in paved_cells key (cell.column, cell.row) { <Space cell={cell}/> }
    <Residents/>
    <MapBrackets/>
    <Cursor/>
  </svg>
}

view Fences() {
  for cell in paved_cells key (cell.column, cell.row) {
    if game.board.tile(cell) is some(:mark(mark)) {
      // On a crossing, a fence that ran back from the street would be in the road.
      spots = cell.spots()
      <g
        class="fence fence-{mark.name}"
        transform="{corner_of(cell)} translate(0 {(spots.size - 1) * -33})"
      >
        <Fence street={spots[spots.size - 1].street}/>
      </g>
    }
  }
}

view Building(scene: Scene) {
  site = scene.site

  <g
    class="scene"
    class.current={game.shown.removable() is some(spot) and scene.covers(spot)}
    role="img"
    aria-label="{scene.caption}, on {scene.street.title}"
    transform="translate({site.x} {site.y}) scale({site.scale})"
  >
    <title>{scene.caption}</title>
    <ellipse class="shadow flat" cy="-1" rx={scene.picture.width * 0.55} ry="6"/>
    <g class="rising" class.floating={scene.picture.air > 0.0}>
      <Drawing picture={scene.picture}/>
    </g>
  </g>
}

// People who share a home stand in a row in front of it.
view Residents() {
  <g class="art residents">
    for scene in game.scenes key (scene.street, scene.first) {
      left = scene.site.x - scene.picture.width * scene.site.scale / 2.0
      for index, resident in game.town.residents()
            .filter(it => game.shown_town.home(it) is some(home) and scene.covers(home))
          key resident {
        <g
          role="img"
          aria-label="{resident.title}, by {scene.caption}"
          transform="translate({left + 6.0 + F64(index) * 20.0} {scene.site.y + 4.0})"
        >
          <g class="resident"><Person resident={resident}/></g>
          <path class="heart" d="M0 -42 c-14 -10 -4 -17 0 -9 c4 -8 14 -1 0 9 Z"/>
        </g>
      }
    }
  </g>
}

view Space(cell: Cell) {
  live tile = game.board.tile(cell)
  live address = cell.spots().map(spot => "{spot.street.title} {spot.at + 1}, ").join("")

  // Dragging a tile mustn't pan the map, and picking a crossing twice mustn't zoom it. Elsewhere a
  // finger may still pan or pinch, since it lifts a tile only by resting on it.
  fn press(event: PointerEvent) {
    if not event.touch or cell.spots().size > 1 { event.stop_propagation() }
    if @tile is some(tile) { hand.grab(Carried { tile, from: cell }, event) }
  }

  <g
    class="space"
    role="button"
    aria-label="{@address}{@tile?.title() else "empty"}"
    transform={corner_of(cell)}
    id="space-{cell.column}-{cell.row}"
    tabindex={if cell == game.editor.cursor.cell() { 0 } else { -1 }}
    on.pointerdown={press(event)}
    on.pointermove={if hand.carried is not none { event.stop_propagation() }}
    on.click={game.pick(cell)}
    on.keydown.enter={game.pick(cell)}
  >
    <rect class="paving" x="3" y="3" width={cell_width - 6.0} height={cell_height - 6.0} rx="7"/>
    if @tile is some(tile) {
      <LaidTile key={tile.face()} tile={tile} is_idle={is_idle(game.readings, cell)}/>
    }
  </g>
}

view LaidTile(tile: Tile, is_idle: Bool) {
  <g class="laid kind-{tile.kind()}" class.idle={is_idle}>
    <rect class="edge" x="2" y="5" width={cell_width - 4.0} height={cell_height - 7.0} rx="7"/>
    <rect class="face" x="2" y="1" width={cell_width - 4.0} height={cell_height - 7.0} rx="7"/>
    <text x={cell_width / 2.0} y="25">{tile.face()}</text>
  </g>
}

// A ring round an empty space, or a bar at the edge of a tile where the next will be slipped in.
view Cursor() {
  spot = game.shown.cursor
  is_across = spot.street.is_across
  is_empty = game.board.tile(spot.cell()) is none
  side = if spot.at == spot.street.length { 1.0 } else { 0.0 }

  <g class="cursor" transform={corner_of(spot.cell())}>
    if is_empty or game.shown.is_picked {
      <rect x="1" y="1" width={cell_width - 2.0} height={cell_height - 2.0} rx="8"/>
    }
    if is_empty {
      <path
        d={if is_across { "M27 22 h18 m-7 -7 l7 7 l-7 7" } else { "M36 13 v18 m-7 -7 l7 7 l7 -7" }}
      />
    } else if is_across {
      <path class="caret" d="M{side * cell_width} -4 v52"/>
    } else {
      <path class="caret" d="M-4 {side * cell_height} h80"/>
    }
  </g>
}
