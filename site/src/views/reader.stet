// Shows how the town reads its streets.
import icons { Icon }
import ../game
import ../language/brackets { bracketed, spans_of }
import ../language/english { advice, retell }
import ../town/plots { cell_height, cell_width }
import ../town/survey { Reading }
import ./landscape { corner_of }

var shows_brackets = false

pub fn toggle_brackets() { @shows_brackets = not @shows_brackets }

// What the run at the cursor says.
pub view Reader() {
  live cursor = game.shown.cursor
  live reading = game.readings.first_where(it => it.covers(@cursor) or it.covers(@cursor.along(-1)))

  <div class="reader">
    <button aria-pressed={@shows_brackets} on.click={toggle_brackets()}>
      <Icon name={icons.brackets}/>"Brackets"
    </button>
    <div aria-live="polite">
      if @reading is some(reading) {
        <Retelling reading={reading}/>
      } else {
        <small>{@cursor.street.title}</small>
        <p><em>"Nothing here yet. Choose a tile."</em></p>
      }
    </div>
  </div>
}

view Retelling(reading: Reading) {
  if @shows_brackets {
    <code>{bracketed(reading.tiles)}</code>
  } else {
    <small>"{reading.street.title} says"</small>
  }
  <p>
    <strong>{reading.phrases.map(retell).filter(text => not text.is_empty()).join(" · ")}</strong>
    if advice(reading.tiles) is some(text) { " " <em>{text}</em> }
  </p>
}

// Brackets on the map itself. Only the cursor's street has them, or they'd tangle at the crossings.
pub view MapBrackets() {
  if not @shows_brackets { return }
  for reading in game.readings key (reading.street, reading.start) {
    if reading.street != game.shown.cursor.street { continue }
    spans = reading.phrases.flat_map(spans_of)
    for span in spans key (span.first, span.last) {
      tiles = F64(span.last - span.first + 1)
      depth = 7 + 6 * span.layers(spans)
      <path
        class="bracket"
        transform={corner_of(reading.spot(span.first).cell())}
        d={
          if reading.street == :quay {
            "M5 0 v{-depth} h{tiles * cell_width - 10.0} v{depth}"  // The map ends just below it.
          } else if reading.street.is_across {
            "M5 {cell_height} v{depth} h{tiles * cell_width - 10.0} v{-depth}"
          } else {
            "M0 4 h{-depth} v{tiles * cell_height - 8.0} h{depth}"
          }
        }
      />
    }
  }
}
