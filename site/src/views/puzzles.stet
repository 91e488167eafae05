// The list of puzzles, and the card of the one that's open.
import icons { Icon }
import ../art/people { Portrait, visitor_look }
import ../play
import ../puzzles/attempts { Attempt }
import ../puzzles/cards { Line }
import ../puzzles/catalog { Puzzle }
import ../puzzling
import ./booklet { Booklet }
import ./hand
import ./hint { Hint }

// A tile that's in the air mustn't land on another map.
fn go_to(puzzle: Puzzle?) {
  hand.cancel_drag_and_presses()
  puzzling.open(puzzle)
}

pub view PuzzlesButton() {
  var is_open = false

  fn choose(puzzle: Puzzle) {
    @is_open = false
    go_to(puzzle)
  }

  <button class="small" on.click={@is_open = true}>
    <Icon name={icons.puzzle}/>"Puzzles {puzzling.progress.count_solved()}/{Puzzle.all.size}"
  </button>
  if @is_open {
    <Booklet title="Puzzles" on.close={@is_open = false}>
      <p>
        "The words are given, and you place the marks. Pick a word, then a mark to slip in before it. "
        "Only a comma makes neighbors. “!” gives its phrase a party, and “?” makes it ghostly."
      </p>
      <ol class="puzzles">
        for puzzle in Puzzle.all { <Entry puzzle={puzzle} on.choose={choose(puzzle)}/> }
      </ol>
    </Booklet>
  }
}

view Entry(puzzle: Puzzle, on.choose) {
  <li>
    <button class="plain" on.click={on.choose()}>
      <span>
        <b>"{puzzle.number()}. {puzzle.card().title}"</b>
        <small>
          "{puzzle.words().size} words, {puzzle.allowance().with_noun("mark", "marks")}"
        </small>
      </span>
      <Solved puzzle={puzzle}/>
    </button>
  </li>
}

view Solved(puzzle: Puzzle) {
  if puzzling.progress.is_solved(puzzle) { <span class="badge success">"Solved"</span> }
}

pub view PuzzlePanel(attempt: Attempt) {
  var hinted: Puzzle? = none
  live shows_hint = @hinted == attempt.puzzle

  puzzle = attempt.puzzle

  <section class="puzzle" aria-label="Puzzle">
    <header>
      <h2 aria-live="polite">"{puzzle.number()}. {puzzle.card().title}"</h2>
      <Solved puzzle={puzzle}/>
    </header>
    <VisitorCard key={puzzle} shown={play.shown_attempt else attempt}/>
    <footer>
      <button class="small" on.click={go_to(none)}>"Back to town"</button>
      <button
        class="small"
        aria-expanded={@shows_hint}
        on.click={@hinted = if @shows_hint { none } else { puzzle }}
      >
        <Icon name={icons.lightbulb}/>"Hint"
      </button>
      if puzzle.next() is some(next) {
        <button class="small" on.click={go_to(next)}>"Next puzzle"</button>
      }
    </footer>
    if @shows_hint { <Hint answer={puzzle.card().answer}/> }
  </section>
}

view VisitorCard(shown: Attempt) {
  card = shown.puzzle.card()
  ticks = shown.ticks()

  <div class="visitor">
    <header>
      <Portrait look={visitor_look(shown.puzzle)}/>
      <p><b>{card.visitor}</b> " " <q>{card.remark}</q></p>
    </header>
    <ul aria-live="polite">
      for index, line in card.lines key index { <CardLine line={line} is_met={ticks[index]}/> }
    </ul>
  </div>
}

view CardLine(line: Line, is_met: Bool) {
  <li class.met={is_met} aria-atomic="true">
    <Icon name={if is_met { icons.check } else { icons.x }}/>
    <span class="sr-only">
      if is_met { "Met: " } else { "Not met: " }
    </span>
    <p><b>{line.stance.title}</b>" {line.english}"</p>
  </li>
}
