// The tiles to choose from, and the tools that go with them.
import icons { Icon }
import ../game
import ../news
import ../play
import ../puzzling
import ../language/words { Tile, spell }
import ../town/editor { Carried }
import ./hand
import ./presses

pub view Tray() {
  <section class="tray" class.only-marks={not play.is_town} aria-label="Tiles">
    <div class="words" on.wheel={presses.cancel_on_tray()}>
      for tile in play.tray.filter(it => it is not :mark(_)) key tile.face() {
        <TrayTile tile={tile}/>
      }
    </div>
    <div class="marks">
      for tile in play.tray.filter(it => it is :mark(_)) key tile.face() { <TrayTile tile={tile}/> }
    </div>
    if puzzling.attempt is some(attempt) {
      <p class="allowance" role="status">"Marks left: {attempt.marks_left()}"</p>
    }
  </section>
}

view TrayTile(tile: Tile) {
  fn press(event: PointerEvent) {
    hand.grab(Carried { tile }, event)
    presses.begin_on_tray(event)
  }

  <button
    class="plain tile kind-{tile.kind()}"
    class.new={play.is_town and game.town.is_new(tile)}
    aria-label="Lay {tile.title()}"
    on.pointerdown={press(event)}
    on.pointermove={presses.slide_on_tray(event)}
    on.pointerup={presses.release_on_tray(tile, event)}
    on.pointercancel={presses.cancel_on_tray()}
    on.click={presses.click_on_tray(tile, event)}
  >
    {tile.face()}
  </button>
}

pub view Tools() {
  live removable =
    play.editor.removable().map(spot => play.editor.board.tile(spot.cell())) else none
  live remove_label = match @removable {
    some(:mark(mark)) => "Remove “{mark.sign}”"
    some(tile) => "Remove {tile.face()}"
    none => "Remove"
  }

  <div class="tools">
    <Typewriter/>
    <button
      class="remove"
      aria-label={@removable.map(tile => "Remove {tile.title()}")}
      disabled={@removable is none}
      on.click={play.remove()}
    >
      <Icon name={icons.delete}/><span>{@remove_label}</span>
    </button>
    <button
      class="icon"
      aria-label="Undo"
      data-tip="Undo"
      disabled={not play.can_undo}
      on.click={play.undo_move()}
    >
      <Icon name={icons.undo_2}/>
    </button>
    <button
      class="icon"
      aria-label="Redo"
      data-tip="Redo"
      disabled={not play.can_redo}
      on.click={play.redo_move()}
    >
      <Icon name={icons.redo_2}/>
    </button>
  </div>
}

view Typewriter() {
  var text = ""

  fn lay_text() {
    tiles = spell(@text) catch unknown {
      news.show("There's no tile for “{unknown.word}”. Can you say it with the ones you have?")
      return
    }

    if play.lay(tiles) { @text = "" }
  }

  <form on.submit={lay_text()}>
    <input
      id="typewriter"
      aria-label="Type words"
      placeholder="or type, then Enter"
      autocomplete="off"
      autocapitalize="none"
      maxlength="160"
      value={edit @text}
    />
  </form>
}
