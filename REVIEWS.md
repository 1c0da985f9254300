# Reviews

## 2027-01-08, of e3370b3

**No bug was found.**

### What was tried

All of this was on the built page, in headless Chromium. Phones, touch and keyboard layouts were emulated.

- All hundred nests were played against a separate model of the rules, with 200 random steps each and then hints to the end, about 22,800 steps in all. The steps had right and wrong numbers, notes, strikes, pencilling, hints, Undo and Redo. After each, every chamber, every clue's verdict, the open lists and the dimmed numbers agreed with the model. Each nest had one answer, and kept it over a reload. No step took over a quarter of a second.
- Double clicks and double taps on Fill it in, Next nest, Clear the nest, the picker, Undo and Pencil all. Undoing a restart, and 1,100 moves and then as many Undos.
- Two tabs in one nest and in two, another tab's move while Restart is asking, the Back button, and closing and reopening the browser. With storage full or blocked, play goes on and the page says that it couldn't save.
- Odd links, such as `?nest=0`, `101`, `007` and `%FF`. Capital letters, Ctrl with a digit, and keys behind a dialog.
- At 360 by 640, in every nest, nothing covers the middle of a chamber, note or clue, and nothing overflows sideways. Nest 100 was also looked at, there and at 1280 by 800 and 844 by 390.

### For the owner to decide

Each of these was seen, and could hurt a player. The likeliest come first. README.md or the ticket allows all but 3 and 5, which they don't mention.

1. **Correcting a slip leaves true notes rubbed out.** In nest 1, Pencil all, type 4 in row 1, chamber 1, and then the right 5 over it. Row 1, chamber 2 is left with the single note 5, but its answer is 4. Nothing says so until the player asks, as with Hint or Pencil in. A hint's Take it out leaves the same note. Undo mends it, but not after a reload. The help doesn't warn that Undo is the only correction that brings notes back.
2. **A cleared nest can't be brought back after a reload,** since Undo's history goes. Restart does ask first.
3. **A phone on its side can't show a large nest and the pad together.** At 844 by 390, nest 100 fills the screen, so the player has to scroll to reach the numbers.
4. **A killed browser loses recent moves, with no message.** A move made three seconds before the kill was gone, and one made eleven seconds before was kept.
5. **N, P, A and H do nothing on a Russian layout,** though the help says that "N always works". The N key and then 3 enters a 3, and not a note. The digits, Shift with a digit and Ctrl+Z do work there.
6. **One flaw in the save blanks every nest, with no message.** The save was cut short by one character. Its text is set aside at the next move, but the page can't restore it.
7. **Two tabs that move at the same instant lose a move,** even in different nests. That happened in 17 of 18 tries, and in none with the moves 10 ms apart, so a person is unlikely to meet it.

README.md's open question still needs an answer. The page does as it says there: in nest 6, entering the first 4 of the middle row leaves the true note 4 at its other end.
