# Comma Street

Lay word tiles along a street, and the town builds whatever they say. `giant duck house` is a
mansion for a duck. Slip in a comma, and `giant duck , house` is a huge duck beside a cottage.

Sixteen residents arrive with wishes, and bring new tiles. The aim is to make every wish true at
once. There isn't room to spell each one out, so phrases and crossings have to do double duty.

It's a web page of HTML and SVG, written in Stet. Stet's pages are experimental, and this one has
been tried only in Chromium.

    stet run --watch    # serves it at http://127.0.0.1:8080
    stet prove
    stet test           # some tests need Chromium
    stet release        # writes the site to site/dist

## Playing

Pick a space and then a tile, drag a tile there, or type the words. Pick a laid tile to slip another
in before it, or to remove it. **Brackets** shows how the run at the cursor is read. **Wonders**
collects things that have no tile, such as a lighthouse. **Guide** has examples, the keys, and a
switch that gives you every tile at once. The town is saved in the browser.

## How the town reads

The brief leaves the grammar open, and these are the choices made.

- Streets read across or down. A gap ends a run. A tile on a crossing is read by both streets.
- Of several nouns together, the last is built, and the one before says who it's for.
- An adjective describes the next thing. After `and`, a thing with no adjectives shares those of the
  one before. Colors mix as paints do, and sizes add up or cancel.
- `on`, `in`, `under`, `over` and `beside` pick up everything since the last mark. Things with no
  link between them stand side by side. A word that fits nowhere is idle, and is drawn faded.
- Every mark is a fence. Things on the two sides of a comma count as beside each other. `!` gives
  its phrase a party, and `?` makes it ghostly.
- A wish has to come true within one run. Extra detail does no harm: a tiny red boat is a red boat,
  and so is a ghostly one. What's on a thing is also over it.
- A resident whose wish is undone moves out until it's true again. Undo takes back tiles, but not
  arrivals or wonders.
- Slipping a tile in pushes the others along, even through a crossing. Removing one from the middle
  of a run closes it up, but leaves a tile that a crossing street is using.

## The rules that it keeps

These are proved, for calls that end without a panic.

- **The same run of tiles always gets the same reading,** wherever it lies. Cutting a street into
  runs is only tested, as are the brackets and the English.
- **An adjective never reaches across a comma.** Each adjective that a thing has was laid before its
  noun, with no comma between. More than that, a phrase is read from its own tiles and its closing
  mark alone. Which thing an adjective goes to within a phrase is only tested.
- **A wish is judged by meaning.** It comes true exactly when each wished-for thing can be matched
  with a different built thing that counts as it, keeping every wished-for link. "A under B" is the
  same as "B over A", `beside` goes both ways, and no other link crosses a mark. Which links a phrase
  states is only tested, and so is most of what counts as what, such as how colors mix.
- **Residents settle where their wishes are true,** and one who has arrived is without a home only
  if no run grants the wish.
- **Slipping a tile into a line loses no tile,** keeps their order, and is refused only if the line
  has no gap. A refused lay changes nothing. Copying that line to and from the board is only tested.

The rest is only tested: that all sixteen wishes can be true at once, that buildings keep off the
streets and each other, the drawings, the cursor, dragging, Undo, saving and the phone layout.

## The code

| In site/src | |
|-|-|
| language/ | Tiles, the grammar, meanings, brackets and English. It has no vars or views. |
| town/ | Streets, moves, residents and plots of land. It has none either. |
| art/ | The drawn parts, and how they're fitted together. |
| game.stet | The page's state. |
| views/ | The map, the tray, the wishes and the dialogs. |

It uses Stet's look, icons, dialog, toasts, tooltips, shortcuts, extra/zoomable and extra/undo. Of
extra/sortable it uses only `dragging`, since `Sortable` orders the rows of a list, and a street is
SVG with gaps and shared crossings.
