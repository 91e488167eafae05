// Dragging a tile. The town shows what a drop would build, but nothing changes until the drop.
import page
import extra/sortable/dragging { Point }
import ../play
import ../town/editor { Carried }
import ../town/streets { Cell, columns, rows }

pub var carried: Carried? = none
var has_dragged = false

live drag = dragging.drag<Carried>(
  on.lift: lift(value),
  on.follow: aim(),
  on.drop: put_down(),
  on.cancel: let_go(),
)

// Every press on a space or a tile comes here, even if there's nothing to pick up.
pub fn grab(pressed: Carried?, event: PointerEvent) {
  @has_dragged = false
  if pressed is some(tile) { @drag.begin(tile, event.handle) }
}

// Wherever a drag ends, the browser also reports a click where it began.
pub fn is_end_of_drag(click: PointerEvent) -> Bool { @has_dragged and click.click_count > 0 }

fn lift(tile: Carried) {
  @carried = tile
  @has_dragged = true
}

fn is_within(point: Point, selector: Str) -> Bool {
  box = page.rect(selector) else return false
  0.0 <= point.x - box.x <= box.width and 0.0 <= point.y - box.y <= box.height
}

// The space under the pointer, or one that it has only just missed.
fn cell_near(point: Point) -> Cell? {
  if not is_within(point, ".map") { return none }
  grid = try page.rect("#town-grid")
  column = (point.x - grid.x) / grid.width * F64(columns) - 0.5
  row = (point.y - grid.y) / grid.height * F64(rows) - 0.5
  var nearest: Cell? = none, reach = 1.2
  for cell in play.cells {
    distance = (F64(cell.column) - column).hypot(F64(cell.row) - row)
    if distance < reach { (nearest, reach) = (cell, distance) }
  }

  nearest
}

fn aim() {
  tile = @carried else return
  play.try_out(cell_near(@drag.pointer).map(cell => (tile, cell)))
}

fn put_down() {
  tile = @carried else return
  if cell_near(@drag.pointer) is some(cell) {
    if tile.from == cell { play.pick(cell) } else { play.drop_on(tile, cell) }
  } else if is_within(@drag.pointer, ".desk") {
    play.put_back(tile)
  }

  let_go()
}

pub fn let_go() {
  @drag.stop()
  @carried = none
  play.try_out(none)
}

pub view Hand() {
  tile = @carried?.tile else return

  <div
    class="tile carried kind-{tile.kind()}"
    aria-hidden="true"
    style.left="{@drag.pointer.x}px"
    style.top="{@drag.pointer.y}px"
  >
    {tile.face()}
  </div>
}
