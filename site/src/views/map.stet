// The town's map and a puzzle's. All that differs between them is here, above the `Plan` that they
// share.
import extra/zoomable { Zoom }
import ../game
import ../play
import ../puzzles/attempts { Attempt }
import ../town/board { Run }
import ../town/streets { columns, rows }
import ../town/units { cell_height, cell_width }
import ./admirers { Residents, Visitor }
import ./buildings { Buildings }
import ./fences { Fences }
import ./landscape { Bunting, Landscape, StreetName }
import ./reader { MapBrackets, depth_above_name }
import ./spaces { Cursor, Space }
import ./viewport { Viewport }

// The band of the country that each map shows, in pixels. A puzzle's is cut down to its one street,
// so its horizon is lowered to stay in the picture.
table Framing | label: Str            | top: Int | height: Int | horizon_drop: Int {
  town        | "The town"            | -6       | 692         | 0
  puzzle      | "The puzzle's street" | 110      | 420         | 170
}

// A phone starts zoomed in, but less far on a puzzle that has a long run.
const phone_scale = 2.3
const long_run_scale = 1.9
const longest_short_run = 5

// How far down a puzzle's map to look, so as to see both its street and its buildings.
const puzzle_middle = 0.57

pub view TownMap() {
  <div class="map">
    <Viewport phone_zoom={Zoom(phone_scale)}>
      <Plan framing={:town}>
        view backdrop() {
          if game.town.is_complete() { <Bunting/> }
        }
        view people() { <Residents/> }
      </Plan>
    </Viewport>
  </div>
}

pub view PuzzleMap(attempt: Attempt) {
  shown = play.shown_attempt else attempt

  <div class="map">
    <Viewport phone_zoom={zoom_on_start_of(attempt.run)} preferred_y={puzzle_middle}>
      <Plan framing={:puzzle}>
        view people() { <Visitor attempt={attempt}/> }
      </Plan>
    </Viewport>
    // A phone shows only a part of a long run, and a puzzle has to be read whole.
    <p class="whole-run">{shown.run.tiles.map(tile => tile.face()).join(" ")}</p>
  </div>
}

// The frame's left edge is a little before the run's first tile.
fn zoom_on_start_of(run: Run) -> Zoom {
  scale = if run.tiles.size <= longest_short_run { phone_scale } else { long_run_scale }
  left_edge = (F64(run.start) - 0.3) / F64(columns)
  Zoom(scale, left_edge + 0.5 / scale, puzzle_middle)
}

// How many pixels of country show beyond each end of the streets.
const verge = 12.0

// The layers of a map, from the back to the front.
view Plan(framing: Framing, backdrop: view(), people: view()) {
  width = F64(columns) * cell_width

  <svg
    id="town-plan"
    viewBox="{-verge} {framing.top} {width + 2.0 * verge} {framing.height}"
    role="group"
    aria-label={framing.label}
  >
    <Landscape streets={play.streets} horizon_drop={framing.horizon_drop}/>
    for street in play.streets {
      <StreetName street={street} room={depth_above_name(street)}/>
    }
    <rect id="town-grid" fill="none" width={width} height={F64(rows) * cell_height}/>
    backdrop()
    <g class="art">
      <Fences are_in_road={false}/>
      <Buildings/>
    </g>
    // They're beneath the tiles, so that not even a hop or a heart hides a word.
    people()
    for cell in play.cells key (cell.column, cell.row) { <Space cell={cell}/> }
    <g class="art"><Fences are_in_road={true}/></g>
    <MapBrackets/>
    <Cursor/>
  </svg>
}
