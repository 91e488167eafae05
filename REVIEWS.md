# Reviews

## 2027-01-08, of bed156b

One bug, which misleads but loses nothing. Spaces count from 1.

### The bug

**In a puzzle, an idle word on space 5 or 11 isn't faded.**

- Input: open puzzle 9, "Once in a blue moon", pick `blue`, and lay a comma. The street reads
  `red yellow , blue moon over mill pond`.
- Right answer: `red` and `yellow` are both faded. README.md says that a word that fits nowhere is drawn
  faded, and that a puzzle is read and built by the town's rules. The brackets show `(red) (yellow)`, and
  in town the same tiles on the same spaces are both faded.
- What it did: only `red` is faded. `yellow` looks as if it still reached across the comma.
- It shows in three of the twenty hints' answers: `yellow` in puzzle 9, `under` in puzzle 13, and the `on`
  before `wonky bridge` in puzzle 16. The ticks and the buildings are right.

### For the owner to decide

README.md names each of these, and each was tried.

1. **An open tab writes over a town that it can't read, and tells nobody.** With a tab open on a new town,
   I stored a finished town that had a tile unknown to the page, as a later version would. The tab's next
   move replaced it, leaving 1 of 16 at home, with no message. The finished town was left only under
   `town.unread`, which is never offered back. Any release that adds a tile, as the last one did, lets a
   tab from before it do this. Should that tab refuse the move, and ask for a reload?
2. **`matching` stops at every mark, and its advice doesn't say so.** `red boat . matching house` has a plain
   cottage, and says "“matching” needs a colored thing before it", with a red boat two tiles before it.
   The ticket looks back along the whole run, and SPEC.md rules out only a comma. If the rule stays,
   should the advice name the mark?
3. **A wish can be granted by something that isn't drawn.** `tiny cat in tree and boat` settles Firefighter
   Flo, who wants a kitten in a tree. The kitten is drawn in the boat, and she stands by an empty tree.

### What else was tried, with no bug found

- In Chromium: every puzzle's answer, with its brackets and faded words; `matching` with mixed and shared
  colors; runs of 15 tiles, stacked, nested or all nouns; capitals, articles and doubled marks.
- Doing it twice: double clicks on a tile, Remove, Undo, a crossing and Next puzzle.
- Keys on first load, behind Guide, and after the focused button has gone. Touch drags in a puzzle, one of
  them canceled. Five screen sizes, from 320 to 1366 wide.
- Saves: going bad under an open tab, and full storage, for both the town and the puzzles. A second tab
  that moves during a drag or during "Clear the streets?", and then Undo and New town.
- Without the page: 6,000 random towns, and 1,000 random plays of the puzzles. None panicked or was slow.
  In the towns, no building crossed a fence, and no giant lost its lead.
- By reading: the English of all twenty visitors' cards says what their tiles do.
