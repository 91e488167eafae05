# Reviews

## 2027-01-08, of bed156b

One bug, which misleads but loses nothing. Spaces count from 1.

### The bug

**In a puzzle, an idle word on space 5 or 11 isn't faded.**

- Input: open puzzle 9, "Once in a blue moon", pick `blue`, and lay a comma. The street reads
  `red yellow , blue moon over mill pond`.
- Right answer: `red` and `yellow` are both faded. README.md says that a word that fits nowhere is drawn
  faded, and that a puzzle is read and built by the town's rules. The brackets show `(red) (yellow)`, and
  in town the same tiles on the same spaces are both faded.
- What it did: only `red` is faded. `yellow` looks as if it still reached across the comma.
- It shows in three of the twenty hints' answers: `yellow` in puzzle 9, `under` in puzzle 13, and the `on`
  before `wonky bridge` in puzzle 16. The ticks and the buildings are right.

### For the owner to decide

README.md names each of these, and each was tried.

1. **An open tab writes over a town that it can't read, and tells nobody.** With a tab open on a new town,
   I stored a finished town that had a tile unknown to the page, as a later version would. The tab's next
   move replaced it, leaving 1 of 16 at home, with no message. The finished town was left only under
   `town.unread`, which is never offered back. Any release that adds a tile, as the last one did, lets a
   tab from before it do this. Should that tab refuse the move, and ask for a reload?
2. **`matching` stops at every mark, and its advice doesn't say so.** `red boat . matching house` has a plain
   cottage, and says "“matching” needs a colored thing before it", with a red boat two tiles before it.
   The ticket looks back along the whole run, and SPEC.md rules out only a comma. If the rule stays,
   should the advice name the mark?
3. **A wish can be granted by something that isn't drawn.** `tiny cat in tree and boat` settles Firefighter
   Flo, who wants a kitten in a tree. The kitten is drawn in the boat, and she stands by an empty tree.

### What else was tried, with no bug found

- In Chromium: every puzzle's answer, with its brackets and faded words; `matching` with mixed and shared
  colors; runs of 15 tiles, stacked, nested or all nouns; capitals, articles and doubled marks.
- Doing it twice: double clicks on a tile, Remove, Undo, a crossing and Next puzzle.
- Keys on first load, behind Guide, and after the focused button has gone. Touch drags in a puzzle, one of
  them canceled. Five screen sizes, from 320 to 1366 wide.
- Saves: going bad under an open tab, and full storage, for both the town and the puzzles. A second tab
  that moves during a drag or during "Clear the streets?", and then Undo and New town.
- Without the page: 6,000 random towns, and 1,000 random plays of the puzzles. None panicked or was slow.
  In the towns, no building crossed a fence, and no giant lost its lead.
- By reading: the English of all twenty visitors' cards says what their tiles do.

## 2027-01-08, a second review, of af325f1

The code is the same as above, so that bug stands. This review drove the released site in Chromium, and
looked where the first didn't. It found three small bugs. None loses anything or misjudges a wish.

### The bugs

1. **On a phone held sideways, the map jumps right off the town.**
   - Input: a first visit on a touch screen of 667 by 375, or 740 by 360. Tap `house`, `on`, `hill`, the
     comma, `cat`, `in` and `tree`, which brings the cursor to Comma Street 15. Or just tap the part of
     Comma Street 1 that shows at the left edge.
   - Right answer: the map moves to show the cursor, as it does on an upright phone.
   - What it did: it moves far past the cursor, and shows only grass and bare road. No space, tile or
     building is in sight, so the town looks wiped. At 640 by 360 it overshoots too, leaving three spaces.
2. **Closing a message brings back an older one that's no longer true.**
   - Input: on a first visit, lay `house`, and then Undo within five seconds. Press × on "Mrs. Mallard has
     moved out."
   - Right answer: no message. README.md says that only the latest shows, and she has no home.
   - What it did: it shows "Mrs. Mallard has settled on Comma Street!", beside "0 of 16 at home". With a
     mouse, that stays until the pointer is moved away. After Undo and Redo it's the other way round.
3. **On a short phone, the marks aren't in sight.**
   - Input: on a touch screen of 360 by 640, open puzzle 7, 12, 15, 16, 17 or 20. Or at 375 by 667, turn
     on "Give me every tile now".
   - Right answer: all four marks show. README.md says that on a phone the tray's marks stay in sight.
   - What it did: in those puzzles, the marks and "Marks left" are all below the window, and the screen
     ends neatly at Remove as if nothing followed. In town, `?` is below the window and `!` is cut off.
     Scrolling the whole page reaches them. The town's are all in sight at 360 by 740.

### For the owner to decide

1. **The first review's question 1 didn't arise with two real builds.** I left a tab open on b668e63, from
   before `matching`. In a second tab, on this build, I finished the town and laid `matching`. The old
   tab's next move said "Your changes couldn't be saved on this device", and the saved town was untouched.
   The old tab does go on showing its own streets, and nothing tells the player to reload.
2. **Outside README.md's one rule for giants, sizes can be drawn the wrong way round,** when a phrase lies
   between two marks at a crossing. Should the rule cover more? These are on empty streets, at 1280 by 800:
   - `, giant duck , red house` from Question Quay 3 has a duck 33 pixels tall, and a cottage of 61. The
     rule leaves it out only because the cottage is red.
   - `, giant house . house` from High Street 3 has a mansion of 40, and a cottage of 61.
   - `, house , tiny house` from High Street 4 has a cottage of 27, and a tiny one of 36.
3. **A drag along one street can put the tile in the other.** Lay `red house` from High Street 4, and `cat`
   on Linking Lane 4. Drag `cat` up onto `house`. The lane doesn't become `cat house`: High Street becomes
   `red cat house`. README.md allows it, since a drop is judged once the tile has been lifted.
4. **A slow tap on the tray lays nothing, and says nothing.** A finger that rests for 0.3 seconds, or a click
   that slips by 6 pixels, counts as a drag back to the tray. On the map, a click that slips still picks.

### What else was tried, with no bug found

- README.md's gap about hiding: some 4,000 pairs of things `in`, `on` or `under` each other, plain, tiny,
  giant, flying or glowing, sampled by their real outlines. Each kept over a third in sight.
- Following the cursor at each zoom on upright phones, a tablet, and desktop windows up to 2560 wide.
- Storage that's refused outright. The game goes on and says so, though the notice covers part of the tray
  until it's dismissed.
- Dark mode, Ctrl+Z while typing, a hint left open as the next resident comes, and the same message twice.
- A drag and a Remove in the finished town, with the processor slowed six times. Neither was slow.
