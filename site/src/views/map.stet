import page
import extra/zoomable { Zoom, Zoomable }
import ../art/drawing { Drawing }
import ../art/people { Look, Person, look_of, visitor_look }
import ../game
import ../play
import ../puzzling
import ../town/scenes { Scene }
import ../town/streets { columns, rows }
import ../town/units { cell_height, cell_width }
import ./fences { Fences }
import ./landscape { Bunting, Landscape, StreetName }
import ./reader { MapBrackets, depth_above_name }
import ./spaces { Cursor, Space }

// How far down a puzzle's map to look, so as to see both its street and its buildings.
const puzzle_middle = 0.57

// A phone starts zoomed in, on the middle of the town or the start of a puzzle's run.
fn phone_zoom() -> Zoom {
  run = puzzling.attempt?.run else return Zoom(2.3)
  scale = if run.tiles.size <= 5 { 2.3 } else { 1.9 }
  Zoom(scale, (F64(run.start) - 0.3) / F64(columns) + 0.5 / scale, puzzle_middle)
}

// Where a space lies across or down the picture, and how much the frame spans at a scale of 1.
// They're shares of the picture, as a Zoom's are, so they hold even while the map is gliding.
data Stretch { middle: F64, size: F64, frame: F64 }

// Whether the space is whole in a frame that looks at `aim`.
fn Stretch.is_shown(self, scale: F64, aim: F64) -> Bool {
  (@middle - aim).abs() + @size / 2.0 <= @frame / scale / 2.0
}

// The picture is always as wide as its frame, so in a low one the town fills only the middle of it.
// That's why the cursor's space has to be measured.
fn cursor_stretches() -> (Stretch, Stretch)? {
  (frame, picture) = (try page.rect(".zoomable-frame"), try page.rect("#town-plan"))
  space = try page.rect(".space[tabindex='0']")
  across = Stretch {
    middle: (space.x + space.width / 2.0 - picture.x) / picture.width,
    size: space.width / picture.width,
    frame: 1.0,
  }

  down = Stretch {
    middle: (space.y + space.height / 2.0 - picture.y) / picture.height,
    size: space.height / picture.height,
    frame: (frame.height / frame.width) / (picture.height / picture.width),
  }

  (across, down)
}

pub view TownMap() {
  var zoom = if Window.matches_media("(max-width: 760px)") { phone_zoom() } else { Zoom() }

  // When it's zoomed in, the view keeps up with the cursor.
  task follow_cursor {
    restart on play.editor.cursor

    if @zoom.scale == 1.0 { return }
    await next_draw()
    (across, down) = cursor_stretches() else return
    if across.is_shown(@zoom.scale, @zoom.x) and down.is_shown(@zoom.scale, @zoom.y) { return }
    can_see_both = not play.is_town and down.is_shown(@zoom.scale, puzzle_middle)
    @zoom = Zoom(@zoom.scale, across.middle, if can_see_both { puzzle_middle } else { down.middle })
  }

  <div class="map">
    <Zoomable label="Map" zoom={edit @zoom} most={4.0} fills={true}><TownPlan/></Zoomable>
    // A phone shows only a part of a long run, and a puzzle has to be read whole.
    if play.shown_attempt is some(shown) {
      <p class="whole-run">{shown.run.tiles.map(tile => tile.face()).join(" ")}</p>
    }
  </div>
}

view TownPlan() {
  <svg
    id="town-plan"
    viewBox={if play.is_town { "-12 -6 1104 692" } else { "-12 110 1104 420" }}
    role="group"
    aria-label={if play.is_town { "The town" } else { "The puzzle's street" }}
  >
    <Landscape streets={play.streets} extra_sky={if play.is_town { 0 } else { 170 }}/>
    for street in play.streets {
      <StreetName street={street} room={depth_above_name(street)}/>
    }
    <rect
      id="town-grid"
      fill="none"
      width={F64(columns) * cell_width}
      height={F64(rows) * cell_height}
    />
    if play.is_town and game.town.is_complete() { <Bunting/> }
    <g class="art">
      <Fences are_in_road={false}/>
      for scene in play.scenes key (scene.street, scene.first, scene.caption) {
        <Building scene={scene}/>
      }
    </g>
    // They're beneath the tiles, so that not even a hop or a heart hides a word.
    if play.is_town { <Residents/> } else { <Visitor/> }
    for cell in play.cells key (cell.column, cell.row) { <Space cell={cell}/> }
    <g class="art"><Fences are_in_road={true}/></g>
    <MapBrackets/>
    <Cursor/>
  </svg>
}

view Building(scene: Scene) {
  (x, y) = scene.origin()

  <g
    class="scene"
    class.current={play.shown.removable() is some(spot) and scene.covers(spot)}
    role="img"
    aria-label="{scene.caption}, on {scene.street.title}"
    transform="translate({x} {y}) scale({scene.site.scale})"
  >
    <title>{scene.caption}</title>
    <ellipse class="shadow flat" cy="-1" rx={scene.picture.width * 0.55} ry="6"/>
    <g class="rising" class.floating={scene.picture.air > 0.0}>
      <Drawing picture={scene.picture}/>
    </g>
  </g>
}

// People who share a home stand in a row in front of it.
view Residents() {
  <g class="art residents">
    for scene in play.scenes key (scene.street, scene.first) {
      household = game.town.residents()
        .filter(it => play.shown_town.home(it) is some(home) and scene.covers(home))
      for index, resident in household key resident {
        <Admirer
          name={resident.title}
          look={look_of(resident)}
          scene={scene}
          x={scene.resident_x(index, household.size)}
        />
      }
    }
  </g>
}

// A mark in the air can send the visitor away, but can't bring them. They stand near the cursor,
// since a phone shows only that part of the street.
view Visitor() {
  attempt = puzzling.attempt else return

  if not attempt.is_answer() or play.shown_attempt?.is_answer() == false { return }

  at = play.editor.cursor.at
  scene = play.scenes.min_by(it => max(it.first - at, at - it.last)) else return

  <g class="art residents">
    <Admirer
      name={attempt.puzzle.card().visitor}
      look={visitor_look(attempt.puzzle)}
      scene={scene}
      x={scene.resident_x(0, 1)}
    />
  </g>
}

view Admirer(name: Str, look: Look, scene: Scene, x: F64) {
  <g
    role="img"
    aria-label="{name}, by {scene.caption}"
    transform="translate({x} {scene.site.y + 4.0})"
  >
    <g class="resident"><Person look={look}/></g>
    <path class="heart" d="M0 -42 c-14 -10 -4 -17 0 -9 c4 -8 14 -1 0 9 Z"/>
  </g>
}
