# Comma Street

Lay word tiles along a street, and the town builds whatever they say. `giant duck house` is a
mansion for a duck. Slip in a comma, and `giant duck , house` is a huge duck beside a cottage.

Sixteen residents arrive with wishes, and bring new tiles. The aim is to make every wish true at
once. There isn't room to spell each one out, so phrases and crossings have to do double duty.

It's a web page of HTML and SVG, written in Stet. Stet's pages are experimental, and this one has
been tried only in Chromium.

    stet run --watch    # serves it at http://127.0.0.1:8080
    stet prove
    stet test           # some tests need Chromium
    stet release        # writes the site to site/dist

## Playing

Pick a space and then a tile, drag a tile there, or type the words. Pick a laid tile to slip another
in before it, or to remove it. **Brackets** shows how the run at the cursor is read, and the
street's name steps down out of their way. **Wonders** collects things that have no tile, such as a
lighthouse. **Guide** has examples, the keys, and a switch that gives you every tile at once.

A press that never leaves its tray tile lays it once, at the cursor, however long it lasts, and one Undo
takes it back. Nothing is laid if Escape is pressed first, if the tray is scrolled, or if the tile is carried
away and brought back. A finger that swipes up or down counts as scrolling. If a tap puts another tile under
the finger, a second tap there within half a second is dropped.

Only the latest message shows, and one that has been replaced never returns. The notices about saves are
apart from these.

Whenever the cursor moves, the map brings its whole space into the frame, at any size and zoom. If it's
there already, the map stays still.

On a phone, the tray's words scroll while its marks stay in sight. However long the brackets are, the
first line of the English shows, and the rest of each can be scrolled to.

- In an upright window of 320 by 568 or more, every mark in the tray is whole without scrolling, and so is
  "Marks left" in a puzzle. The map shrinks to make room, and then the visitor's card or the wishes scroll.
- From 360 by 640, a puzzle's wants, objections and cursor show with them, unless a notice about a save
  has taken their room.
- In a shorter window, such as a sideways phone's, the page may scroll.

## Puzzles

**Puzzles** lists twenty in which the words are given, and you place the marks. All are open from the
first visit. Each is one run on Comma Street, with no other street in sight, and is read and built by
the town's rules. Playing one never changes the town.

- The tray has the four marks, and a puzzle has an allowance of them, which is the fewest that solve it.
  They move as in town, except that one laid on an empty space joins the nearer end of the run.
- A move that would add, remove or drag a word is refused whole, and so is one that would exceed the
  allowance. If it would do both, the player is told about the word.
- A visitor's card lists wants and objections. Each is judged by itself, as a wish is, and a move that
  leaves them all met solves the puzzle. A mark in the air previews the ticks, but isn't counted yet.
- A word is faded exactly when the brackets put it in parentheses.
- The visitor stands by the buildings while every line is met. The puzzle stays solved for good.
- **Hint** draws one answer's buildings and fences.
- A phone shows a part of the street, which can be panned, with the whole run written out beneath it.
- The town and each puzzle have their own Undo and Redo, until a reload, which opens the town.
- Guide leaves out its switch, Clear the streets and New town while a puzzle is open.
- Marks and what's solved are saved under the key `puzzles`, apart from the town, so New town keeps them.
  As with the town, a save that can't be read is reported, and a tab that has missed a change to the open
  puzzle refuses its next move. Another tab's move clears the Undo of that puzzle alone.

## Keeping a town

A player's streets are never wiped without their being asked or told.

- The town is saved in the browser. The last minute of play may not outlast a browser's crash.
- If the save can't be read, the page says so and shows a new town. The message stays until it's
  dismissed or the town is changed. That change copies the old text to the key `town.unread`, which
  the page never offers back. A tab that already has the town open keeps it, and needs no message.
- **Clear the streets** asks first, unless they're empty. Residents, wonders and the tray's tiles are
  kept. Undo brings the streets back, but not after a reload or a change in another tab. Redo clears
  them again without asking.
- A tab that has missed another's changes to the streets refuses its next move, and catches up.

## How the town reads

The brief leaves the grammar open, and these are the choices made.

- Streets read across or down. A gap ends a run. A tile on a crossing is read by both streets.
- Of several nouns together, the last is built, and the one before says who it's for.
- An adjective describes the next thing. After `and`, a thing with no adjectives shares those of the
  one before. Colors mix as paints do, and sizes add up or cancel.
- `matching` is an adjective that gives its thing the color of the nearest colored thing before it,
  since the last mark. Violet Miller brings it, so any town that she has come to has it.
  - It takes no color from beyond any mark. In `red boat , matching house` the cottage isn't red and
    `matching` is idle, as it is after `.`, `!` or `?`.
  - A color is one that tiles gave, whether it was laid, shared or matched, so a plain duck has none.
  - Only the color is taken. It mixes with the thing's own, and `and` shares it. The drawing, the
    English, wishes and Wonders all go by the color that results.
  - With no color to take, it's idle, and adds no adjective to its thing. It still groups as an
    adjective does, so that thing shares nothing after `and`.
- `on`, `in`, `under`, `over` and `beside` pick up everything since the last mark. Things with no
  link between them stand side by side. A word that fits nowhere is idle, and is drawn faded.
- Where a link is followed by things joined by `and`, and then by another link, the English puts
  ", all" before that one. The "beside" that stands for a missing link counts as a link.
- Every mark is a fence. Things on the two sides of a comma count as beside each other. `!` gives
  its phrase a party, and `?` makes it ghostly.
- A mark on a crossing is drawn as the down street's fence, unless only the street that reads across
  has a run through it. Then its fence runs back over the empty spaces, which can still be picked.
- A building stays on its words' side of every mark on its street, and shrinks if it must. On a street
  that reads down, it's the foot that counts, so a tall building may rise in front of a fence.
- Where a comma parts a lone giant thing from a lone thing with no adjectives, and the giant is taller
  at full size, it's taller on the map too. A lone word on a crossing between two marks may stay small.
  - That goes for their bodies, and for their whole drawings with any wings or balloons. The figures'
    sizes are rough, so the giant needs a lead of 6%, or all that it has at full size.
  - A giant that lacks this is given free land first, right up to its fences and as far as two cells
    back from its street. Other buildings step aside if they can do so nearby, without shrinking.
  - As a last resort its neighbor shrinks, until the lead is 15% or what it is at full size.
- A wish has to come true within one run. Extra detail does no harm: a tiny red boat is a red boat,
  and so is a ghostly one. But it's the result that counts, so a red blue boat is purple and not red.
  What's on a thing is also over it. A wish for a cat and a dog asks for both, however they stand.
- A resident whose wish is undone moves out until it's true again. Undo takes back tiles, but not
  arrivals or wonders.
- Slipping a tile in pushes the others along, even through a crossing. Removing one from the middle
  of a run closes it up, but leaves a tile that a crossing street is using.
- If just one street has a run through a crossing's tile, picking or dragging there goes by that street.
- What's in several things, as in `cat in boat and tree`, counts as in each, and is drawn in the widest.
- Things that would each fit in their host share a room in it, and the rest burst out of its top. In a boat
  or a pond they sit behind the rim, and they peep out of a tree, a cloud or a bridge. None hangs in the
  air, so the host swells and its guests shrink as far as that takes. A stack goes in as one thing.
- What's on an animal leaves its face in sight, so a dog carries things on its head.
- A resident never hides a tile's word. Those who share a home keep to its plot.

## Limits

- **Sizes can be drawn the wrong way round,** outside the one rule for giants above, since each building
  shrinks to fit its own plot. From Question Quay 3, `, giant duck , red house` has a duck about half as tall
  as the cottage. Wishes go by the words, and not by the drawing.
- **A drop on a crossing may go into the other street.** It's judged once the dragged tile has been lifted. If
  just one street then has a run through the crossing's tile, that street takes it, even if the tile was
  dragged along the other. Otherwise it goes by the street that it was dragged along, or failing that, by the
  one that runs the same way as the cursor's.
- **A thing that's in several things is drawn only in the widest,** though it counts as in each. So
  `tiny cat in tree and boat` grants a wish for a kitten in a tree, while the kitten is drawn in the boat.
- **An open tab writes over a save that it can't read, and doesn't say so.** If the town's save goes bad under
  a tab that already has it, that tab's next change replaces it. The old text is left under `town.unread`,
  which the page never offers back. The same goes for the puzzles' save, and `puzzles.unread`.

## The rules that it keeps

The rules below are proved, for calls that end without a panic, and each says where its proof stops. A
*run* is a row of tiles with no gap, and marks divide it into *phrases*.

One gap is shared by them all. The proofs cover the rules, but that the page hands them the right tiles
and shows their answers is only tested. So are Undo, saving, the drawings, the phone layout, the map's
following the cursor, and what a press on the tray does. The page also refuses some moves that the rules
allow: laying a tile that nobody has brought, and a move in a tab that has fallen behind.

- **The same run of tiles always gets the same reading,** wherever it lies. Every run on every street
  is read, and nothing else is. The grammar never panics or hangs. The brackets, the English, and
  which words are idle and faded are only tested.
- **A reading drops no noun, and gives each adjective to the right thing.** The last of a row of nouns
  is built, and the rest say who it's for. A thing has just the adjectives that lead up to it. If it
  comes after `and` and has none, it shares those of the thing before. The mark that ends its phrase
  sets its mood. Wishes are judged by just these things, each counted once.
  - `matching` adds just the colors of the nearest colored thing before it in its phrase, and nothing
    if there's none. Who brings the tile is only tested.
- **An adjective never reaches across a comma.** Each adjective that a thing has, even a color that it
  matched, was laid before its noun with no comma between. More than that, a phrase is read from its
  own tiles and its closing mark alone.
- **A wish is judged by meaning.** It comes true exactly when one run has a different thing for each
  that was wished for, and those things stand to each other as the wish asks.
  - Within a phrase, two things stand as the last link between them says, leaving out `and` and idle
    links. A missing link counts as `beside`, and so does `and` alone. "A under B" is the same as
    "B over A", `on` is a kind of `over`, and `beside` goes both ways.
  - Things in different phrases are beside each other exactly when the only mark between them is one
    comma. No other link crosses a mark.
  - A thing will do exactly when it has the right noun, and whatever owner, size, color, mood and
    other adjectives were asked for. Colors mix and sizes cancel, in any order. So extra detail does
    no harm, unless it changes something that was asked for. A color counts the same whether it was
    laid or matched.
  - A wish asks for every link that its words state, except between things that only `and` joins.
  - Each wish is written in tiles. That they say what the English on the resident's card does is only
    tested.
- **Residents settle where their wishes are true.** One who has arrived is without a home only if no run
  on any street grants the wish. No change of tiles takes back an arrival or a wonder, and until all have
  come there's always a newcomer waiting. Which of several homes is chosen, how many wait at once,
  finding a wonder, and that all sixteen wishes can be true at once are only tested.
- **Laying, removing and dragging never lose or double a tile.**
  - Laying puts the new tiles among a street's old ones, which keep their order. It's refused exactly
    when the street has too few empty spaces, and then changes nothing.
  - Removing takes just one tile. The rest keep their order, and any that a crossing street is using
    stays put.
  - Neither changes a space off its street. But a crossing is on two streets, so either move can change
    what the other one says.
  - Dragging a laid tile removes it and then lays it, or just removes it if it goes back to the tray.
    Only a full street refuses a drop. Moving the cursor changes no tile.
  - If a crossing's tile is in a run on one street and stands alone on the other, a drag or a first pick
    there goes by the street with the run. A drop is judged once the dragged tile has been lifted.
  - These are only tested: telling whether a tile stands alone, which street is chosen otherwise, that
    Remove finds a tile and which one, and how far the other tiles shuffle.
- **A building's plot covers no street or other plot, and is on its words' side of its street's fences.**
  On a street that reads down, only the plot's foot has to be. A puzzle has just the one street to keep
  off. Finding the fences and the words, choosing a plot near them, and fitting the building to it are
  only tested. Those tests measure each shape at rest, with signs, wings and balloons. They leave out
  light, smoke and shadows, which may fall on a street.
- **Clear the streets and New town wipe nothing until the player has said yes** to a question. Redo can
  then repeat a Clear without asking. What the question says, that a yes is acted on, and that nothing
  else wipes the streets are only tested.
- **No move or save changes a puzzle's words or their order, or exceeds its allowance.** A lay is refused
  exactly when it has a word or too many marks, and then changes nothing. Dragging a laid mark along the
  street is never refused, and costs nothing. That it lands where it's dropped, that Remove takes a mark,
  and where the run lies on its street are only tested.
- **A want is met exactly when it comes true as a wish would, and an objection exactly when it doesn't.**
  A move in a puzzle never unsolves one, or changes another's marks. That a puzzle is solved just when
  the player's own marks meet every line, and never by a mark in the air, is only tested.
- **While a puzzle is open, no lay, removal, drag, Undo or Redo reaches the town.** That Guide's switch,
  Clear the streets and New town are out of reach there is only tested.

The rule about saying yes, and the last one, rest on Stet's experimental model of a page.

These aren't proved:

- Every puzzle can be solved with its allowance, and none with fewer marks. A test tries its answer and
  every placing of fewer marks.
- That a replaced message never returns is tested. The compiler checks only that the page shows no plain
  toast, which couldn't be taken back.
- A giant's height, and where residents stand, are tested.
- A third of each thing stays in sight behind the others. That's tested with a box for each figure, and
  not its outline.
- Every building finds a plot. That's tested, and checked on every call.
- A saved town's sizes and positions are checked when it's read.
- Nothing checks that the English on a puzzle's card says what its tiles do.

## The code

| In site/src | |
|-|-|
| language/ | Tiles, the grammar, meanings, brackets and English. It has no vars or views. |
| town/ | Streets, moves, residents and plots of land. It has none either. |
| art/ | The drawn parts, how they're fitted together, and how far they reach. |
| puzzles/ | The twenty puzzles, their cards, their moves and what's kept of them. It has no vars or views. |
| game.stet, puzzling.stet | The town's state, and the puzzles'. |
| news.stet | Shows one message at a time. |
| play.stet | Hands the map and the desk to the open puzzle, or else to the town. |
| views/ | The map, the tray, the wishes, the visitors' cards and the dialogs. |

It uses Stet's look, icons, dialog, toasts, tooltips, shortcuts, extra/zoomable and extra/undo. Of
extra/sortable it uses only `dragging`, since `Sortable` orders the rows of a list, and a street is
SVG with gaps and shared crossings. The message about an unreadable save is the look's `alert` and
not a toast, since only the latest toast shows, and other news would hide it.
