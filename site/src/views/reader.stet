// Shows how the town reads its streets.
import icons { Icon }
import ../play
import ../language/brackets { Span, bracketed, spans_of }
import ../language/english { advice, retell_run }
import ../town/streets { Street }
import ../town/survey { Reading }
import ../town/units { cell_height, cell_width }
import ./landscape { corner_of }

var shows_brackets = false

pub fn toggle_brackets() { @shows_brackets = not @shows_brackets }

// What the run at the cursor says. A puzzle has just the one, wherever the cursor is.
pub view Reader() {
  live cursor = play.shown.cursor
  live reading = play.readings.first_where(
    it => not play.is_town or it.covers(@cursor) or it.covers(@cursor.along(-1))
  )

  <div class="reader">
    <button aria-pressed={@shows_brackets} on.click={toggle_brackets()}>
      <Icon name={icons.brackets}/>"Brackets"
    </button>
    <div aria-live="polite">
      if @reading is some(reading) {
        <Retelling reading={reading}/>
      } else {
        <small>{@cursor.street.title}</small>
        <p><em>"Nothing here yet. Choose a tile."</em></p>
      }
    </div>
  </div>
}

view Retelling(reading: Reading) {
  if @shows_brackets {
    <code>{bracketed(reading.tiles)}</code>
  } else {
    <small>"{reading.street.title} says"</small>
  }
  <p>
    <strong>{retell_run(reading.phrases)}</strong>
    if advice(reading.tiles) is some(text) { " " <em>{text}</em> }
  </p>
}

// On the map, only the cursor's street has brackets, or they'd tangle at the crossings.
live bracketed_readings =
  play.readings.filter(it => @shows_brackets and it.street == play.shown.cursor.street)

// How far a pair of brackets reaches from its tiles.
fn depth_of(span: Span, spans: [Span]) -> Int { 7 + 6 * span.layers(spans) }

// The map ends just below Question Quay.
fn has_brackets_above(street: Street) -> Bool { street == :quay }

// How far brackets hang below the first two spaces of a street, where its name is.
pub fn depth_above_name(street: Street) -> Int {
  var depth = 0
  for reading in @bracketed_readings {
    if reading.street != street or has_brackets_above(street) { continue }
    spans = reading.phrases.flat_map(spans_of)
    for span in spans {
      if reading.start + span.first < 2 { depth = max(depth, depth_of(span, spans)) }
    }
  }

  depth
}

pub view MapBrackets() {
  for reading in @bracketed_readings key (reading.street, reading.start) {
    spans = reading.phrases.flat_map(spans_of)
    for span in spans key (span.first, span.last) {
      tiles = F64(span.last - span.first + 1)
      depth = depth_of(span, spans)
      <path
        class="bracket"
        transform={corner_of(reading.spot(span.first).cell())}
        d={
          if has_brackets_above(reading.street) {
            "M5 0 v{-depth} h{tiles * cell_width - 10.0} v{depth}"
          } else if reading.street.is_across {
            "M5 {cell_height} v{depth} h{tiles * cell_width - 10.0} v{-depth}"
          } else {
            "M0 4 h{-depth} v{tiles * cell_height - 8.0} h{depth}"
          }
        }
      />
    }
  }
}
