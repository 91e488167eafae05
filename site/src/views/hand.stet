// Pressing and dragging a tile. The town shows what a drop would build, but nothing changes until
// the drop.
import page { Rect }
import extra/sortable/dragging { Point }
import ../language/words { Tile }
import ../play
import ../town/editor { Carried }
import ../town/streets { Cell, columns, rows }

pub var carried: Carried? = none

// A quick, still press is left to the browser's click. Any other is taken over and judged here,
// since the browser may or may not report a click for it.
var is_taken_over = false

// How many pixels a pointer can move and count as still.
const tremor = 3.0

// The presses that haven't left their tray tiles, by the id of the pointer.
data TrayPress { start: Point, tile: Rect }
var tray_presses = Map<Int, TrayPress>()

live drag = dragging.drag<Carried>(
  on.lift: lift(value),
  on.follow: aim(),
  on.drop: put_down(),
  on.cancel: let_go(),
)

// Every press on a space or a tile comes here, even if there's nothing to pick up.
pub fn grab(pressed: Carried?, event: PointerEvent) {
  @is_taken_over = false
  if pressed is some(tile) { @drag.begin(tile, event.handle) }
}

pub fn press_tray(tile: Tile, event: PointerEvent) {
  grab(Carried { tile }, event)
  if event.button != 0 { return }
  if not @tray_presses.is_empty() { @is_taken_over = true }  // Two fingers make no click.
  start = Point { x: event.client_x, y: event.client_y }
  box = Rect {
    x: start.x - event.x,
    y: start.y - event.y,
    width: event.width,
    height: event.height,
  }

  @tray_presses[event.id] = TrayPress { start, tile: box }
}

pub fn slide_on_tray(event: PointerEvent) {
  press = copy @tray_presses.get(event.id) else return
  point = Point { x: event.client_x, y: event.client_y }
  if (point.x - press.start.x).hypot(point.y - press.start.y) <= tremor { return }
  @is_taken_over = true
  if not is_in(point, press.tile) { _ = @tray_presses.swap_remove(event.id) }
}

pub fn release_tray(tile: Tile, event: PointerEvent) {
  slide_on_tray(event)
  if @tray_presses.swap_remove(event.id) is not none and @is_taken_over { play.lay([tile]) }
}

// After this, the presses that are under way lay nothing at the cursor.
pub fn cancel_presses() {
  if not @tray_presses.is_empty() { @is_taken_over = true }
  @tray_presses.clear()
}

// A click from the keyboard has no count, and follows no press.
pub fn should_heed(click: PointerEvent) -> Bool { not @is_taken_over or click.click_count == 0 }

fn lift(tile: Carried) {
  @carried = tile
  @is_taken_over = true
}

fn is_in(point: Point, box: Rect) -> Bool {
  0.0 <= point.x - box.x <= box.width and 0.0 <= point.y - box.y <= box.height
}

fn is_within(point: Point, selector: Str) -> Bool {
  is_in(point, page.rect(selector) else return false)
}

// The space under the pointer, or one that it has only just missed.
fn cell_near(point: Point) -> Cell? {
  if not is_within(point, ".map") { return none }
  grid = try page.rect("#town-grid")
  column = (point.x - grid.x) / grid.width * F64(columns) - 0.5
  row = (point.y - grid.y) / grid.height * F64(rows) - 0.5
  var nearest: Cell? = none, reach = 1.2
  for cell in play.cells {
    distance = (F64(cell.column) - column).hypot(F64(cell.row) - row)
    if distance < reach { (nearest, reach) = (cell, distance) }
  }

  nearest
}

fn aim() {
  tile = @carried else return
  play.try_out(cell_near(@drag.pointer).map(cell => (tile, cell)))
}

fn put_down() {
  tile = @carried else return
  if cell_near(@drag.pointer) is some(cell) {
    if tile.from == cell { play.pick(cell) } else { play.drop_on(tile, cell) }
  } else if is_within(@drag.pointer, ".desk") {
    play.put_back(tile)
  }

  end_drag()
}

pub fn let_go() {
  cancel_presses()
  end_drag()
}

fn end_drag() {
  @drag.stop()
  @carried = none
  play.try_out(none)
}

pub view Hand() {
  tile = @carried?.tile else return

  <div
    class="tile carried kind-{tile.kind()}"
    aria-hidden="true"
    style.left="{@drag.pointer.x}px"
    style.top="{@drag.pointer.y}px"
  >
    {tile.face()}
  </div>
}
