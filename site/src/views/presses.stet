// Judges a press, so that one that stays on its tray tile lays it just once.
//
// A plain press is left to the browser's click. A press stops being plain if it slides, is
// canceled, becomes a drag or has a second finger beside it. The browser may or may not send a
// click for one of those, so it's judged as it's released, and any click is ignored.
import page { Rect }
import extra/sortable/dragging { Point }
import ../language/words { Tile }
import ../play

// Whether the latest press is plain. This outlasts the release, since the click comes after that.
var is_plain = true

// Every press starts here, whether it's on the tray or the map.
pub fn begin() { @is_plain = true }
pub fn forgo_click() { @is_plain = false }

// A click from the keyboard has no count, and follows no press.
pub fn should_heed(click: PointerEvent) -> Bool { @is_plain or click.click_count == 0 }

// These two are the only ways for a press to lay a tile, and `is_plain` lets just one of them.
pub fn click_on_tray(tile: Tile, click: PointerEvent) {
  if should_heed(click) { play.lay([tile]) }
}

pub fn release_on_tray(tile: Tile, event: PointerEvent) {
  slide_on_tray(event)
  has_stayed = @on_tray.swap_remove(event.id) is not none
  if has_stayed and not @is_plain { play.lay([tile]) }
}

// The presses that haven't left their tray tiles, by the id of the pointer.
data TrayPress { start: Point, tile: Rect }
var on_tray = Map<Int, TrayPress>()

// How many pixels a pointer can move and count as still.
const tremor = 3.0

pub fn begin_on_tray(event: PointerEvent) {
  begin()
  if event.button != 0 { return }
  if not @on_tray.is_empty() { forgo_click() }
  start = Point { x: event.client_x, y: event.client_y }
  box = Rect {
    x: start.x - event.x,
    y: start.y - event.y,
    width: event.width,
    height: event.height,
  }

  @on_tray[event.id] = TrayPress { start, tile: box }
}

pub fn slide_on_tray(event: PointerEvent) {
  press = copy @on_tray.get(event.id) else return
  point = Point { x: event.client_x, y: event.client_y }
  if (point.x - press.start.x).hypot(point.y - press.start.y) <= tremor { return }
  forgo_click()
  if not is_in_box(point, press.tile) { _ = @on_tray.swap_remove(event.id) }
}

// After this, the presses that are under way lay nothing, by their release or by their click.
pub fn cancel_on_tray() {
  if not @on_tray.is_empty() { forgo_click() }
  @on_tray.clear()
}

pub fn is_in_box(point: Point, box: Rect) -> Bool {
  0.0 <= point.x - box.x <= box.width and 0.0 <= point.y - box.y <= box.height
}
