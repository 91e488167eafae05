// Carrying a tile. The map shows what a drop would build, but nothing changes until the drop.
import page
import extra/sortable/dragging { Point }
import ../play
import ../town/editor { Carried }
import ../town/streets { Cell, columns, rows }
import ./presses { is_in_box }

pub var carried: Carried? = none

live drag = dragging.drag<Carried>(
  on.lift: lift(value),
  on.follow: aim(),
  on.drop: put_down(),
  on.cancel: cancel_drag_and_presses(),
)

// The tile is lifted only if this press turns into a drag.
pub fn grab(tile: Carried, event: PointerEvent) { @drag.begin(tile, event.handle) }

fn lift(tile: Carried) {
  @carried = tile
  presses.forgo_click()
}

fn is_over_element(point: Point, selector: Str) -> Bool {
  is_in_box(point, page.rect(selector) else return false)
}

// The space under the pointer, or one that it has only just missed.
fn cell_near(point: Point) -> Cell? {
  if not is_over_element(point, ".map") { return none }
  grid = try page.rect("#town-grid")
  column = (point.x - grid.x) / grid.width * F64(columns) - 0.5
  row = (point.y - grid.y) / grid.height * F64(rows) - 0.5
  var nearest: Cell? = none, reach = 1.2
  for cell in play.cells {
    distance = (F64(cell.column) - column).hypot(F64(cell.row) - row)
    if distance < reach { (nearest, reach) = (cell, distance) }
  }

  nearest
}

fn aim() {
  tile = @carried else return
  play.try_out(cell_near(@drag.pointer).map(cell => (tile, cell)))
}

fn put_down() {
  tile = @carried else return
  if cell_near(@drag.pointer) is some(cell) {
    if tile.from == cell { play.pick(cell) } else { play.drop_on(tile, cell) }
  } else if is_over_element(@drag.pointer, ".desk") {
    play.put_back(tile)
  }

  empty_hand()
}

// Whatever the pointers are doing comes to nothing.
pub fn cancel_drag_and_presses() {
  presses.cancel_on_tray()
  empty_hand()
}

// A press that's still on its tray tile outlives this, and lays the tile as it's released.
fn empty_hand() {
  @drag.stop()
  @carried = none
  play.try_out(none)
}

pub view Hand() {
  tile = @carried?.tile else return

  <div
    class="tile carried kind-{tile.kind()}"
    aria-hidden="true"
    style.left="{@drag.pointer.x}px"
    style.top="{@drag.pointer.y}px"
  >
    {tile.face()}
  </div>
}
