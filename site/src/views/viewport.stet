// The frame in which a map is zoomed and panned, and keeps up with the cursor.
import page
import extra/zoomable { Zoom, Zoomable }
import ../play

// A phone starts at `phone_zoom`, and a wider screen shows everything. Whenever the map has to
// move, it looks `preferred_y` of the way down, if that shows the cursor.
pub view Viewport(phone_zoom: Zoom, preferred_y: F64? = none, children: view()) {
  var zoom = if Window.matches_media("(max-width: 760px)") { phone_zoom } else { Zoom() }

  task follow_cursor {
    restart on play.editor.cursor

    if @zoom.scale == 1.0 { return }
    await next_draw()
    (across, down) = cursor_stretches() else return
    scale = @zoom.scale
    if across.is_shown(scale, @zoom.x) and down.is_shown(scale, @zoom.y) { return }
    y = if preferred_y is some(aim) and down.is_shown(scale, aim) { aim } else { down.middle }
    @zoom = Zoom(scale, across.middle, y)
  }

  <Zoomable label="Map" zoom={edit @zoom} most={4.0} fills={true}>children()</Zoomable>
}

// Where a space lies across or down the picture, and how much the frame spans at a scale of 1.
// They're shares of the picture, as a Zoom's are, so they hold even while the map is gliding.
data Stretch { middle: F64, size: F64, frame: F64 }

// Whether the space is whole in a frame that looks at `aim`.
fn Stretch.is_shown(self, scale: F64, aim: F64) -> Bool {
  (@middle - aim).abs() + @size / 2.0 <= @frame / scale / 2.0
}

// The picture is always as wide as its frame, so in a low one the town fills only the middle of it.
// That's why the cursor's space has to be measured.
fn cursor_stretches() -> (Stretch, Stretch)? {
  (frame, picture) = (try page.rect(".zoomable-frame"), try page.rect("#town-plan"))
  space = try page.rect(".space[tabindex='0']")
  across = Stretch {
    middle: (space.x + space.width / 2.0 - picture.x) / picture.width,
    size: space.width / picture.width,
    frame: 1.0,
  }

  down = Stretch {
    middle: (space.y + space.height / 2.0 - picture.y) / picture.height,
    size: space.height / picture.height,
    frame: (frame.height / frame.width) / (picture.height / picture.width),
  }

  (across, down)
}
