# Comma Street

Comma Street is a game about how wording and punctuation change what a phrase means. You lay word
tiles along a street, and the town builds whatever they say. `giant duck house` is a mansion for a
duck. Slip in a comma, and `giant duck , house` is a huge duck beside a cottage.

Sixteen residents arrive with wishes, and bring new tiles. The aim is to make every wish true at
once. There isn't room to spell each one out, so phrases and crossings have to do double duty.
There are also twenty puzzles, in which the words are given and you place the marks.

## Starting and playing

The game is a web page of HTML and SVG, written in Stet. Stet's pages are experimental, and this one
has been tried only in Chromium. Run this in the project's folder, and open http://127.0.0.1:8080.

    stet run --watch

A first visit goes like this.

1. Mrs. Mallard is waiting, and wishes for "A mansion for a duck". Comma Street already says
   `giant duck`, and the cursor is on the next space.
2. Click `house` in the tray at the bottom. The street now says `giant duck house`, and builds "a
   mansion for a duck". Mrs. Mallard settles there.
3. Otto arrives, and wishes for "A huge duck beside a house". Click the `house` that you laid on
   Comma Street, and then click the comma in the tray, which slips in before it.
4. The street now says `giant duck , house`, and builds "a giant duck · a cottage". Otto settles,
   and Mrs. Mallard moves out, since her mansion has gone.
5. Click **Brackets** to see why. It shows `[giant duck] , [house]`, so `giant` stops at the comma.
6. To house them both, click the first space of Question Quay. Type `giant duck house` in the field
   above the tray, and press Enter. The page says "2 of 16 at home".

The rest is played the same way. Pick a space and then a tile, drag a tile there, or type the words.
Pick a laid tile to slip another in before it, or to remove it. **Guide** has examples, the keys, and
a switch that gives you every tile at once. **Wonders** collects things that have no tile, such as a
lighthouse, and **Puzzles** lists the puzzles.

## What is proved, and what is only tested

A *run* is a row of tiles with no gap. The *marks* are `,` `.` `!` and `?`, and they divide a run into
*phrases*.

### Proved

These hold for every call that ends without a panic. Their details are under [The rules](#the-rules),
where the tag *(proved)* covers what its item has said up to there.

- **The same run of tiles always gets the same reading,** wherever it lies. Every run on every street
  is read, and nothing else is. The grammar never panics or hangs.
- **A reading drops no noun, and gives each adjective to the right thing.**
- **An adjective never reaches across a comma.** Each adjective that a thing has, even a color that it
  matched, was laid before its noun with no comma between. More than that, a phrase is read from its
  own tiles and its closing mark alone.
- **A wish is judged by meaning.** It comes true exactly when one run has a different thing for each
  that was wished for, and those things stand to each other as the wish asks.
- **Residents settle where their wishes are true.** One who has arrived is without a home only if no
  run on any street grants the wish.
- **Laying, removing and dragging never lose or double a tile.**
- **A building's plot covers no street or other plot, and is on its words' side of its street's
  fences.** On a street that reads down, only the plot's foot has to be. A puzzle has just the one
  street to keep off.
- **No move or save changes a puzzle's words or their order, or exceeds its allowance of marks.**
- **In a puzzle, a want is met exactly when it comes true as a wish would, and an objection exactly
  when it doesn't.** A move never unsolves a puzzle, or changes another's marks.
- **Clear the streets and New town wipe nothing until the player has said yes** to a question. Redo
  can then repeat a Clear without asking.
- **While a puzzle is open, no lay, removal, drag, Undo or Redo reaches the town.**

The last two rest on Stet's experimental model of a page.

### Only tested

Nothing else is proved. Above all, it's only tested that the page hands those rules the right tiles,
and shows their answers.

- **Reading.** Tests cover the brackets, the English, and which words are idle and faded.
- **Residents.** Tests cover that each wish's tiles say what its card's English does, which of several
  homes is chosen, how many wait at once, who brings `matching`, and finding a wonder. They also show
  that all sixteen wishes can be true at once.
- **Moves.** Tests cover whether a tile stands alone at a crossing, which street is chosen otherwise,
  that Remove finds a tile and which one, and how far the other tiles shuffle.
- **Buildings.** Tests cover finding the fences and the words, choosing a plot near them, and fitting
  the building to it. They measure each shape at rest, with signs, wings and balloons, but leave out
  light, smoke and shadows, which may fall on a street. That every building finds a plot is tested,
  and checked on every call.
- **Drawings.** Tests cover the pictures, a giant's height, and where residents stand. They check that
  a third of each thing stays in sight by a box for each figure, and not by its outline.
- **Puzzles.** Tests cover that a mark lands where it's dropped, that Remove takes a mark, where the
  run lies, and when a puzzle counts as solved. One tries each puzzle's answer, and every placing of
  fewer marks. Another shows that Guide can't change the town from a puzzle.
- **Saves.** Tests cover saving, Undo and other tabs. They also cover what the question before a wipe
  says, that a yes is acted on, and that nothing else wipes the streets. A saved town's sizes and
  positions are checked when it's read.
- **The page.** Tests cover presses on the tray, the phone layout, the map's following the cursor, and
  that a replaced message never returns. For that last, the compiler checks only that the page shows
  no plain toast, which couldn't be taken back.

No proof or test checks that the English on a puzzle's card says what its tiles do, or that Undo stops
at 200 steps.

## The rules

### How the town reads

The brief leaves the grammar open, and these are the choices made.

- Streets read across or down. A gap ends a run. A tile on a crossing is read by both streets.
- The last of a row of nouns is built, and the rest say who it's for *(proved)*.
- A thing has just the adjectives that lead up to it. If it comes after `and` and has none, it shares
  those of the thing before *(proved)*.
- Colors mix as paints do, and sizes add up or cancel.
- `matching` is an adjective that Violet Miller brings, so any town that she has come to has it.
  - It adds just the colors of the nearest colored thing before it in its phrase, and nothing if
    there's none *(proved)*. So it takes no color from beyond any mark, and in
    `red boat , matching house` the cottage isn't red.
  - A color is one that tiles gave, whether it was laid, shared or matched, so a plain duck has none.
  - The color mixes with the thing's own, and `and` shares it. The drawing, the English, wishes and
    Wonders all go by the color that results.
  - With no color to take, it's idle. It still groups as an adjective does, so its thing shares
    nothing after `and`.
- `on`, `in`, `under`, `over` and `beside` are *links*, which pick up everything since the last mark.
  Within a phrase, two things stand as the last link between them says, leaving out `and` and idle
  links. A missing link counts as `beside`, and so does `and` alone *(proved)*.
- Things in different phrases are beside each other exactly when the only mark between them is one
  comma. No other link crosses a mark *(proved)*.
- The mark that ends a phrase sets its mood *(proved)*. `!` gives it a party, and `?` makes it ghostly.
- A word that fits nowhere is idle, and is drawn faded. A word on a crossing is faded only if neither
  street has a use for it.
- Where a link is followed by things joined by `and`, and then by another link, the English puts
  ", all" before that one. The "beside" that stands for a missing link counts as a link.

### Wishes and residents

- A wish is judged by just the things of a reading, each counted once *(proved)*. So it goes by the
  words, and not by the drawing. The wish itself is written in tiles too.
- A thing will do exactly when it has the right noun, and whatever owner, size, color, mood and other
  adjectives were asked for. Colors mix and sizes cancel in any order, and a color counts the same
  whether it was laid or matched *(proved)*. So a tiny red boat is a red boat, and so is a ghostly
  one, but a red blue boat is purple and not red.
- A wish asks for every link that its words state, except between things that only `and` joins
  *(proved)*. So a wish for a cat and a dog asks for both, however they stand.
- "A under B" is the same as "B over A", what's on a thing is also over it, and `beside` goes both ways
  *(proved)*.
- A resident whose wish is undone moves out until it's true again.
- No change of tiles takes back an arrival or a wonder, and until all have come there's always a
  newcomer waiting *(proved)*. So Undo takes back only tiles.

### Moves

- Laying puts the new tiles among a street's old ones, which keep their order. It's refused exactly
  when the street has too few empty spaces, and then changes nothing *(proved)*. Slipping a tile in
  pushes the others along, even through a crossing.
- Removing takes just one tile. The rest keep their order, and any that a crossing street is using
  stays put *(proved)*. If the tile was in the middle of a run, the run closes up.
- Neither move changes a space off its street *(proved)*. But a crossing is on two streets, so either
  can change what the other one says.
- Dragging a laid tile removes it and then lays it, or just removes it if it goes back to the tray.
  Only a full street refuses a drop. Moving the cursor changes no tile *(proved)*.
- If a crossing's tile is in a run on one street and stands alone on the other, a drag, a drop or a
  first pick there goes by the street with the run. A drop is judged once the dragged tile has been
  lifted *(proved)*. So **a drop on a crossing may go into the other street,** even if the tile was
  dragged along this one.
- Any other drop on a crossing goes by the street that the tile was dragged along, or failing that, by
  the one that runs the same way as the cursor's.
- The page also refuses to lay a tile that nobody has brought, and refuses a move in a tab that has
  fallen behind.

### What is drawn

- Every mark is a fence. One on a crossing is drawn as the down street's fence, unless only the street
  that reads across has a run through it. Then its fence runs back over the empty spaces, which can
  still be picked.
- A building shrinks if it must, to stay on its words' side of every mark on its street. Since only its
  foot counts on a street that reads down, a tall building there may rise in front of a fence.
- Where a comma parts a lone giant thing from a lone thing with no adjectives, and the giant is taller
  at full size, it's taller on the map too. A lone word on a crossing between two marks may stay small.
  - That goes for their bodies, and for their whole drawings with any wings or balloons. The figures'
    sizes are rough, so the giant needs a lead of 6%, or all that it has at full size.
  - A giant that lacks this is given free land first, right up to its fences and as far as two cells
    back from its street. Other buildings step aside if they can do so nearby, without shrinking.
  - As a last resort its neighbor shrinks, until the lead is 15% or what it is at full size.
- Outside that one rule, **sizes can be drawn the wrong way round,** since each building shrinks to fit
  its own plot. From Question Quay 3, `, giant duck , red house` has a duck about half as tall as the
  cottage.
- **A thing that's in several things counts as in each, but is drawn only in the widest.** So
  `tiny cat in tree and boat` grants a wish for a kitten in a tree, while the kitten is drawn in the boat.
- Things that would each fit in their host share a room in it, and the rest burst out of its top. In a
  boat or a pond they sit behind the rim, and they peep out of a tree, a cloud or a bridge. None hangs in
  the air, so the host swells and its guests shrink as far as that takes. A stack goes in as one thing.
- A third of each thing stays in sight behind the others. What's on an animal leaves its face in sight,
  so a dog carries things on its head.
- A resident never hides a tile's word. Those who share a home keep to its plot.
- **Brackets** shows how the run at the cursor is read, and the street's name steps down out of their way.

### Puzzles

All twenty are open from the first visit. Each is one run on Comma Street, with no other street in
sight, and is read and built by the town's rules. Playing one never changes the town, so Guide leaves
out its switch, Clear the streets and New town while a puzzle is open.

- The tray has the four marks, and a puzzle has an allowance of them, which is the fewest that solve it.
  They move as in town, except that one laid on an empty space joins the nearer end of the run.
- A lay is refused exactly when it has a word or too many marks, and then changes nothing *(proved)*. If
  it has both, the player is told about the word. Removing or dragging a word is refused too, and so is
  a drop that would exceed the allowance.
- Dragging a laid mark along the street is never refused, and costs nothing *(proved)*.
- A visitor's card lists wants and objections. Each is judged by itself, and a move that leaves them all
  met solves the puzzle for good. A mark in the air previews the ticks, but isn't counted yet.
- The visitor stands by the buildings while every line is met.
- A word is faded exactly when the brackets put it in parentheses.
- **Hint** draws one answer's buildings and fences.

### Saves and Undo

A player's streets are never wiped without their being asked or told.

- The town is saved in the browser under the key `town`. The puzzles' marks and what's solved are saved
  apart, under `puzzles`, so New town keeps them. The last minute of play may not outlast a browser's
  crash.
- If either save can't be read, the page says so, and shows a new town or fresh puzzles. That notice
  stays until it's dismissed or the player changes what it's about. The change copies the old text to
  `town.unread` or `puzzles.unread`, which the page never offers back.
- **An open tab writes over a save that it can't read, and doesn't say so.** If a save goes bad under a
  tab that already has it, that tab keeps what it has, and its next change replaces the save. The old
  text is copied in the same way.
- A tab that has missed another's changes to the streets, or to the open puzzle, refuses its next move
  and catches up.
- The town and each puzzle have their own Undo and Redo, of up to 200 steps. They last until a reload,
  which opens the town. Another tab's change to the town clears the town's, and its move in a puzzle
  clears that puzzle's alone.
- **Clear the streets** asks first, unless they're empty. Residents, wonders and the tray's tiles are
  kept, and Undo brings the streets back.

### Presses and messages

- A press that never leaves its tray tile lays it once, at the cursor, however long it lasts, and one
  Undo takes it back.
- Nothing is laid if Escape is pressed first, if the tray is scrolled, or if the tile is carried away and
  brought back. A finger that swipes up or down counts as scrolling.
- If a tap puts another tile under the finger, a second tap there within half a second is dropped.
- Only the latest message shows, and one that has been replaced never returns. No message replaces a
  notice about a save.

### Screens

- Whenever the cursor moves, the map brings its whole space into the frame, at any size and zoom. If it's
  there already, the map stays still.
- On a phone, the tray's words scroll while its marks stay in sight. However long the brackets are, the
  first line of the English shows, and the rest of each can be scrolled to.
- A phone shows a part of a puzzle's street, which can be panned, with the whole run written out beneath it.
- In an upright window of 320 by 568 or more, every mark in the tray is whole without scrolling, and so is
  "Marks left" in a puzzle. The map shrinks to make room, and then the visitor's card or the wishes scroll.
- From 360 by 640, a puzzle's wants, objections and cursor show with them, unless a notice about a save
  has taken their room.
- In a shorter window, such as a sideways phone's, the page may scroll.

## The code

    stet prove      # proves the claims
    stet test       # runs the tests, some of which need Chromium
    stet release    # writes the site to site/dist

The first four folders in this table have no vars, and of those only art/ has views.

| In site/src | What it holds |
|-|-|
| language/ | Tiles, the grammar, meanings, brackets and English. |
| town/ | Streets, moves, residents and fences. `scenes` says what stands where, from the map's `units`, the `plots` of land, each building's `sites`, their `allotment` and the `giants`' bargaining. |
| puzzles/ | The twenty puzzles, their cards, their moves and what's kept of them. |
| art/ | The drawn parts, how they're fitted together, and how far they reach. |
| game.stet, puzzling.stet | The town's state, and the puzzles'. |
| keeping.stet | What those two share: the notice of an unreadable save, the refusal of a stale move, and the limit on Undo. |
| play.stet | The choice between the open puzzle and the town, for the map and the desk, and the preview of a drop. |
| app.stet, keys.stet, news.stet | The page with its claims, the keyboard's shortcuts, and the one message that shows. |
| views/map.stet | The town's map and a puzzle's. Their parts are beside it, in `viewport`, `landscape`, `fences`, `buildings`, `admirers` and `spaces`. |
| views/presses.stet, views/hand.stet | The judging of a press, and the carrying of a tile. |
| The rest of views/ | The tray, the reader, the wishes, the visitors' cards and the dialogs. |
| helpers.tests, town/samples.tests | The steps, measurements and boards that the tests share. |

Spec functions and the tests' own models may look like copies of the code, as `is_cut_off` does of
`may_stand_on`, and `fit_on` of `site_on`. They're kept apart so that one slip can't change both.

It uses Stet's look, icons, dialog, toasts, tooltips, shortcuts, extra/zoomable and extra/undo. Of
extra/sortable it uses only `dragging`, since `Sortable` orders the rows of a list, and a street is
SVG with gaps and shared crossings. The notice about an unreadable save is the look's `alert` and
not a toast, since only the latest toast shows, and other news would hide it.
