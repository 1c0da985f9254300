# Reviews

## 2027-01-08, of e3370b3

**No bug was found.**

### What was tried

All of this was on the built page, in headless Chromium. Phones, touch and keyboard layouts were emulated.

- All hundred nests were played against a separate model of the rules, with 200 random steps each and then hints to the end, about 22,800 steps in all. The steps had right and wrong numbers, notes, strikes, pencilling, hints, Undo and Redo. After each, every chamber, every clue's verdict, the open lists and the dimmed numbers agreed with the model. Each nest had one answer, and kept it over a reload. No step took over a quarter of a second.
- Double clicks and double taps on Fill it in, Next nest, Clear the nest, the picker, Undo and Pencil all. Undoing a restart, and 1,100 moves and then as many Undos.
- Two tabs in one nest and in two, another tab's move while Restart is asking, the Back button, and closing and reopening the browser. With storage full or blocked, play goes on and the page says that it couldn't save.
- Odd links, such as `?nest=0`, `101`, `007` and `%FF`. Capital letters, Ctrl with a digit, and keys behind a dialog.
- At 360 by 640, in every nest, nothing covers the middle of a chamber, note or clue, and nothing overflows sideways. Nest 100 was also looked at, there and at 1280 by 800 and 844 by 390.

### For the owner to decide

Each of these was seen, and could hurt a player. The likeliest come first. README.md or the ticket allows all but 3 and 5, which they don't mention.

1. **Correcting a slip leaves true notes rubbed out.** In nest 1, Pencil all, type 4 in row 1, chamber 1, and then the right 5 over it. Row 1, chamber 2 is left with the single note 5, but its answer is 4. Nothing says so until the player asks, as with Hint or Pencil in. A hint's Take it out leaves the same note. Undo mends it, but not after a reload. The help doesn't warn that Undo is the only correction that brings notes back.
2. **A cleared nest can't be brought back after a reload,** since Undo's history goes. Restart does ask first.
3. **A phone on its side can't show a large nest and the pad together.** At 844 by 390, nest 100 fills the screen, so the player has to scroll to reach the numbers.
4. **A killed browser loses recent moves, with no message.** A move made three seconds before the kill was gone, and one made eleven seconds before was kept.
5. **N, P, A and H do nothing on a Russian layout,** though the help says that "N always works". The N key and then 3 enters a 3, and not a note. The digits, Shift with a digit and Ctrl+Z do work there.
6. **One flaw in the save blanks every nest, with no message.** The save was cut short by one character. Its text is set aside at the next move, but the page can't restore it.
7. **Two tabs that move at the same instant lose a move,** even in different nests. That happened in 17 of 18 tries, and in none with the moves 10 ms apart, so a person is unlikely to meet it.

README.md's open question still needs an answer. The page does as it says there: in nest 6, entering the first 4 of the middle row leaves the true note 4 at its other end.

## 2027-01-08, a second look, of 8a05a2f

**No bug was found.** The code is the same as in the review above, so this one looked elsewhere.

### What was tried

The page was the released one, in headless Chromium. Phones, keyboards and contrast themes were emulated, and no screen reader was run.

- Each of the hundred nests was read from its drawing alone, by where the clues point, and solved separately. Each has one answer and a six that plugs a tunnel, and none is another turned or mirrored.
- The page's sentences and lighting, over 100 random steps in each nest. Every line under a list, every lit or tinted chamber and all 2,025 hints were true. Each hint lit the clues that it named, and named none that it could do without.
- An upgrade from a build of 2d6e515, which is from before pencilling. Numbers, hidden notes and strikes were kept, and an old tab and a new one could share a nest.
- A hint left open while another tab moves, Undo in a tab that had been frozen, storage that fills while two tabs are open, and the site in a subfolder.
- The keyboard alone, keys after a button or a dialog goes, the number pad, quick taps on neighboring buttons, and 156 taps on and off the middles of nest 100's chambers.
- Nine screens, of phones, tablets and a small laptop, as well as large text and high contrast. With all hundred nests saved and the processor slowed six times, the slowest of six keys took 0.4 s.
- The digger, which still prints the published Nursery, and refuses bad arguments.

### For the owner to decide

These add to the seven above, and the likeliest come first. Each was seen. None gives a wrong answer, or loses anything that Undo can't bring back.

1. **On a phone that's scrolled to the foot of the page, the pad moves between taps.** At 360 by 640 in nest 1, select row 2, chamber 2, press Notes, scroll right down, and tap 1 and then 2. The first note shortens the lists, the pad drops 66 pixels, and the second tap misses. In nest 100, from row 3, chamber 4, that tap selected another chamber, where the next number would go.
2. **On a short phone, a hint's words are off the screen.** At 375 by 553 or 360 by 560, Hint in nest 1 lights the clues, but its sentence and button start 567 pixels down, and the page doesn't scroll to them. So does "The larder is full!". Even at 360 by 640, that nest's Next nest button is out of sight.
3. **Enter presses the last button that was clicked,** though the help says that it "lights each of a chamber's tunnels in turn". Click Erase, type 4 and press Enter: the 4 is erased. After a click on Undo, it's undone. That's usual for a button. Enter does as the help says only while a chamber has the focus, which none has when the page opens.
4. **A slow second tap on Next nest can strike out a combination.** At 390 by 844, solve nest 5, and tap Next nest twice, 0.6 s apart. Nest 6 opens with 1 + 6 struck out from 7 northwest, and pencilling counts that strike. Taps up to 0.4 s apart are safe.
5. **In a high-contrast theme, the picker doesn't show which nests are solved or started.** With nest 1 solved and nest 2 started, both look like nest 3. In a light theme, the pad's note digits are also pale blue on white.
6. **With the browser's text set to 24 pixels, a 1280 by 800 window gets the phone's layout.** Notes are then a third larger than the totals, which the ticket didn't want at that size, and the lists start below the screen.
7. **A hint says "this chamber", and never which.** The Hint button moves the selection and keeps the focus, so nothing that's announced names the chamber. The H key does take the focus there.
