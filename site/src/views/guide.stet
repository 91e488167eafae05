// How to play. Its examples are read and drawn by the town's own grammar.
import icons { Icon }
import widgets/dialog
import widgets/shortcuts
import ../art/drawing { Sketch }
import ../art/pictures { picture_of_run }
import ../game
import ../keys
import ../language/brackets { bracketed }
import ../language/english { retell_run }
import ../language/grammar { parse }
import ../language/words { Tile, spell }
import ../play
import ../town/board { Board }
import ./booklet { Booklet }

const examples: List<(Text, List<Tile>)> = [
  ("The last noun gets built. A noun before it says who it's for.", spell("giant duck house")),
  (
    "A comma is a fence. No adjective crosses it, but its two sides are neighbors.",
    spell("giant duck, house"),
  ),
  (
    "A linking word picks up everything since the last mark.",
    spell("cat in red boat under bridge"),
  ),
  (
    "Colors mix, and “and” shares them with a thing that has no adjective.",
    spell("red blue cat and dog"),
  ),
  (
    "“matching” takes the color of the nearest colored thing before it, but not across a mark.",
    spell("red cat on matching boat"),
  ),
  (
    "“!” throws a party, and “?” casts a doubt. Like “.”, they make no neighbors.",
    spell("whale! mill?"),
  ),
]

pub view GuideButton() {
  var is_open = false

  action clear_streets() {
    skip if running

    if game.town.board == Board() {
      @is_open = false
    } else if await dialog.confirm(
      "Clear the streets?",
      detail: "Your residents, wonders and the tray's tiles are kept.",
      accept: "Clear",
      is_destructive: true,
    ) {
      game.clear_streets()
      @is_open = false
    }
  }

  action start_over() {
    skip if running

    detail = "Your streets, residents and wonders will be gone for good."
    if await dialog.confirm(
      "Start a new town?",
      detail: detail,
      accept: "Start over",
      is_destructive: true,
    ) {
      game.start_over()
      @is_open = false
    }
  }

  <button class="small" on.click={@is_open = true}><Icon name={icons.book_open}/>"Guide"</button>
  if @is_open {
    <Booklet title="How the town reads" on.close={@is_open = false}>
      <p>
        "Pick a space, then a tile, or drag the tile there. Streets read across or down, and share "
        "the tile where they cross. Any wording that means a wish will grant it. Can you make every "
        "wish true at once?"
      </p>
      <ul class="examples">
        for (rule, tiles) in examples key rule { <Example rule={rule} tiles={tiles}/> }
      </ul>
      <p>
        "Pick a laid tile to slip another in before it, or to remove it. You can also drag it along, "
        "or back to the tray. Pick a crossing again to turn onto its other street."
      </p>
      <details class="wide-only">
        <summary>"Keys"</summary><shortcuts.Sheet commands={keys.commands}/>
      </details>
      if play.is_town {
        <footer class="row">
          <label>
            <input
              type="checkbox"
              role="switch"
              checked={game.town.has_all_tiles}
              on.change={game.set_all_tiles(checked)}
            />
            "Give me every tile now"
          </label>
          <button on.click={clear_streets()}>"Clear the streets"</button>
          <button on.click={start_over()}>"New town"</button>
        </footer>
      }
    </Booklet>
  }
}

view Example(rule: Str, tiles: [Tile]) {
  phrases = parse(tiles)

  <li>
    <p>{rule} <code>{bracketed(tiles)}</code></p>
    <Sketch picture={picture_of_run(phrases)} label={retell_run(phrases)}/>
  </li>
}
