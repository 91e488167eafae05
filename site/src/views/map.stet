import page
import extra/zoomable { Zoom, Zoomable }
import ../art/drawing { Drawing }
import ../art/people { Person }
import ../game
import ../town/plots { cell_height, cell_width }
import ../town/scenes { Scene }
import ../town/streets { columns, paved_cells, rows }
import ./landscape { BackFence, Bunting, Landscape, SideFence, corner_of }
import ./reader { MapBrackets }
import ./spaces { Cursor, Space }

pub view TownMap() {
  var zoom = Zoom(scale: if Window.matches_media("(max-width: 760px)") { 2.3 } else { 1.0 })

  // When it's zoomed in, the view keeps up with the cursor.
  task follow_cursor {
    restart on game.editor.cursor

    if @zoom.scale == 1.0 { return }
    await next_draw()
    frame = page.rect(".map") else return
    ring = page.rect(".space[tabindex='0']") else return
    is_in_view = 0.0 <= ring.x - frame.x <= frame.width - ring.width
      and 0.0 <= ring.y - frame.y <= frame.height - ring.height
    if is_in_view { return }
    cell = game.editor.cursor.cell()
    @zoom = Zoom(@zoom.scale, (F64(cell.column) + 0.5) / F64(columns), F64(cell.row) / F64(rows))
  }

  <div class="map">
    <Zoomable label="Map" zoom={edit @zoom} most={4.0} fills={true}><TownPlan/></Zoomable>
  </div>
}

view TownPlan() {
  <svg viewBox="-12 -6 1104 692" role="group" aria-label="The town">
    <Landscape/>
    <rect
      id="town-grid"
      fill="none"
      width={F64(columns) * cell_width}
      height={F64(rows) * cell_height}
    />
    if game.town.is_complete() { <Bunting/> }
    <g class="art">
      <Fences/>
      for scene in game.scenes key (scene.street, scene.first, scene.caption) {
        <Building scene={scene}/>
      }
    </g>
    // They're beneath the tiles, so that not even a hop or a heart hides a word.
    <Residents/>
    for cell in paved_cells key (cell.column, cell.row) { <Space cell={cell}/> }
    <MapBrackets/>
    <Cursor/>
  </svg>
}

view Fences() {
  for cell in paved_cells key (cell.column, cell.row) {
    if game.board.tile(cell) is some(:mark(mark)) {
      // On a crossing, a fence that ran back from the street would be in the road.
      spots = cell.spots()
      <g
        class="fence fence-{mark.name}"
        transform="{corner_of(cell)} translate(0 {(spots.size - 1) * -33})"
      >
        street = spots[spots.size - 1].street
        if street.is_across {
          <BackFence
            makes_way={game.scenes.any(it => it.street == street and it.site.plot.ends_at(cell))}
          />
        } else {
          <SideFence/>
        }
      </g>
    }
  }
}

view Building(scene: Scene) {
  (x, y) = scene.origin()

  <g
    class="scene"
    class.current={game.shown.removable() is some(spot) and scene.covers(spot)}
    role="img"
    aria-label="{scene.caption}, on {scene.street.title}"
    transform="translate({x} {y}) scale({scene.site.scale})"
  >
    <title>{scene.caption}</title>
    <ellipse class="shadow flat" cy="-1" rx={scene.picture.width * 0.55} ry="6"/>
    <g class="rising" class.floating={scene.picture.air > 0.0}>
      <Drawing picture={scene.picture}/>
    </g>
  </g>
}

// People who share a home stand in a row in front of it.
view Residents() {
  <g class="art residents">
    for scene in game.scenes key (scene.street, scene.first) {
      household = game.town.residents()
        .filter(it => game.shown_town.home(it) is some(home) and scene.covers(home))
      for index, resident in household key resident {
        <g
          role="img"
          aria-label="{resident.title}, by {scene.caption}"
          transform="translate({scene.resident_x(index, household.size)} {scene.site.y + 4.0})"
        >
          <g class="resident"><Person resident={resident}/></g>
          <path class="heart" d="M0 -42 c-14 -10 -4 -17 0 -9 c4 -8 14 -1 0 9 Z"/>
        </g>
      }
    }
  </g>
}
