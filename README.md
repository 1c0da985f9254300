# Honeypot Tunnels

A hexagonal sum puzzle for people who enjoy cross sums. Give each chamber of the nest an ant that holds one to six drops of nectar. A clue at a tunnel's mouth adds up the ants that it points at, but an ant with six drops is so swollen that she plugs the way. There are a hundred nests, in four sizes.

Choose a chamber, and then a number. **Notes** switches to pencil notes, and **Pencil in** and **Pencil all** write them for you. Entering a number rubs out its stale notes. Press a clue to light its tunnel and open the combinations that it still allows, and press a combination to strike it out. **Hint** points out a mistake, or else names the clues that give the next step. The **?** button has the rules and the keys.

The page is written in Stet, whose pages are experimental. It has only been tried in Chromium. It needs Node 22.15 or later to build.

    stet run --watch    # serves it
    stet test           # runs the tests
    stet prove          # proves the claims
    stet release        # writes the site to site/dist

## The rules that it keeps

1. A clue includes the first six that it meets, and nothing beyond her.
2. No number repeats within the counted stretch.
3. The combination list drops an entry only when the clue or the player's marks rule it out.
4. While the player's own numbers, notes and strikes are right, nothing that the page does to their notes rules out a chamber's true number.
5. Pencilling leaves every number that fits and no other, and one Undo puts back exactly what was there.
6. Existing saves open with all their marks.
7. Entering a number and rubbing out its notes are one move, and one Undo puts back exactly what was there.
8. Entering a number adds no note, and changes no note of a different number, no other chamber's number and no strike. The one exception is the notes that a correction brings back.
9. Correcting the number that has just been entered leaves no note missing because of the slip. Which notes come back never depends on the nest's answer.
10. A correction is one move, and one Undo puts back exactly what was there.
11. However the page is scrolled, a tap that selects a chamber or changes marks or strikes leaves the nest and the pad where they are on the screen, except as in rule 12.
12. When a press brings up a hint, the finish or the reason that nothing was pencilled, all of it is in view, with its button. The page scrolls no further for that than it needs to. On an upright screen, a hint's chamber is in view too, if both fit, as they do at 375 by 553.

A clue *allows* a number in a chamber if some filling of its tunnel puts the number there, meets the clue, agrees with that tunnel's numbers and notes, and uses no combination that's struck out from that clue. A number *fits* if every clue that crosses the chamber allows it. Each clue is judged alone.

- **Pencil in** (P) sets the selected chamber's notes to the numbers that fit, so notes that are there can only shrink. It leaves a chamber with a number alone.
- **Pencil all** (A) does that for each chamber with neither a number nor notes, judging them all by the marks from before the press.
- Neither writes a number. Their notes are ordinary notes, and each press is one move. A press that changes nothing is no move, and the page says why.
- If nothing fits a chamber that the press would write in, it writes nothing anywhere. The page selects the first such chamber in reading order, and says that some mark or strike must be wrong.
- **Show what fits** dims the pad's numbers that don't fit the selected chamber, disregarding its own number and notes. They can still be written. The switch starts off, is remembered across nests, tabs and reloads, and is no move.
- When no number or note is wrong, Hint points out a struck combination that the answer uses, opens its clue's list, and offers to restore it. Other hints disregard strikes. A solved nest has no hint, whatever is struck out.
- A hint lights every clue that it names, with its tunnel. The selected chamber's other tunnels are tinted more softly.

**Entering a number** rubs that number out of the notes of the other chambers in its tunnels, whether it comes from the pad, a key or a hint's Fill it in, and also when it replaces another. A line of chambers with no clue is no tunnel.

- A chamber's only note stays, and so do notes that are hidden under a number. A chamber that's left with one note gets no number.
- **A note also stays if it still fits,** judged with the new number in and nothing yet rubbed out. That takes a tunnel where a six could keep one of the two from being counted. Rule 4 needs that: the middle row of nest 6 is 4 6 4, so entering one 4 mustn't rub out the other. The page doesn't look at the answer to decide, since each note that stayed would then give a chamber away.
- Pressing the number that a chamber already has is no move, and rubs nothing out.

**Correcting a number** is replacing it or taking it out while its entry is the move that Undo would take back. That first brings back the notes that the entry rubbed out.

- Taking it out means Erase, a note in its chamber, or a hint's Take it out.
- A new number then rubs out its own notes as usual, and can be corrected in turn.
- Otherwise, replacing a number or taking it out brings no note back. So it's too late after another move, unless that's undone, and after a reload, a change of nest or another tab's move in the same nest.

Where the brief is silent, these were decided.

- The player's marks include their notes, so a chamber with notes is taken to hold one of them, and its first note narrows the lists at once. Only the marks in a clue's own tunnel affect its list.
- A tunnel with no six is counted to its end. A line of chambers with no clue has no rule, and may have repeats. A tunnel may have a clue at each end.
- Only numbers turn a clue green or red. A combination that's struck out by hand stays in the list with a line through it. A strike drops nothing from any list.
- A tunnel is lit or tinted only as far as its first six. While its first chamber is empty, its line says where that six is, unless she's last and so plugs nothing.
- Each note keeps its own place in a chamber, however few there are. On a phone, held either way, and in any window up to 864 pixels wide, notes are as large as lets all six fit. On a wide screen they're no larger than the clues' totals.
- A 360 by 640 phone shows nest 100, the pad, the pencil buttons and one whole list. A hint, or the reason that a press changed nothing, pushes the list down until the next move or selection.
- So that the pad stays put, lists that shrink may leave empty room at the foot of the page, until the next press after scrolling up.
- Choosing a solved nest scrolls to its finish. Loading the page doesn't, and nor does another tab's move.
- A number hides its chamber's notes until it's erased. A note made in a filled chamber takes the number out.
- Each nest's marks are saved in the browser, and a nest stays counted as solved if it's cleared. `?nest=40` links to a nest, so a nest never changes its number. The bare address opens, and reloads into, the nest that any tab last wrote in.
- Undo goes back up to a thousand moves, but not past a reload, a change of nest, or another tab's move in the same nest.
- A move starts from the newest save, so it keeps what another tab has written. Browsers have no lock on saves, so of two moves within a few milliseconds, one may be lost, even if they're in different nests.
- If the browser is killed, about the last minute's moves may be lost.
- A save that can't be read is set aside, and every nest starts blank, with no message. The page can't restore it.
- Enter lights the selected chamber's tunnels in turn, unless a button or a clue has the focus, which it then presses. Each other key that the help lists takes the focus to the selected chamber, and only the arrows scroll to it.
- A key that types a letter outside the Latin alphabet goes by its place on a US keyboard, and a Hindi or Thai vowel sign counts as a letter. Latin letters, with or without accents, go by the letter.
- Shift makes a note only on the top row's digits, and not on a keyboard that needs Shift to type them, as a French one does. **N** switches to notes on those too.

## What's proved

The proofs cover the code that works out the puzzle's rules, whenever it gives an answer. They stop short of the page. The buttons and keys, the drawing, Undo and saving in the browser are only tested. That includes rules 6, 7 and 10, and the Undo in rule 5.

Here, *marks* are the numbers and the notes that show. They're *right* if they leave every chamber its true number, whatever notes are hidden under a number. Strikes are right if the answer uses no struck combination.

**Clues and answers**

- A clue's tunnel runs straight from its mouth, skips no chamber, and ends where the chambers do (nest.stet). The angle that's given for each direction is the way that it counts (hex.stet).
- Whether a tunnel meets its clue is decided by rules 1 and 2, and nothing behind a six can change that (tunnel.stet).
- Rule 3, both ways: a combination is in the list, once, exactly when some way of filling the tunnel gives it, meets the clue, and agrees with that tunnel's marks (combinations.stet, sheet.stet).
- Going by numbers alone, a clue is judged met exactly when every way of finishing its tunnel meets it, and broken exactly when none does. If it's said to count a number twice, it does. If it's said to have a wrong sum, that's the sum as far as the first six or the first chamber with no number (verdict.stet).
- A nest is solved exactly when every chamber has a number and every clue is met (sheet.stet).
- If the solver gives an answer, that answer meets every clue and no other does (solver.stet).

**Pencilling and entering**

- The numbers that are found to fit a chamber are exactly those that *fit*, as defined above. That also holds when its own marks are disregarded, as for Show what fits (fitting.stet).
- Pencil in and Pencil all note exactly what fit before the press, in just the chambers described above, and change no number or strike (pencil.stet).
- A pencil press gives a reason exactly when it changes nothing, and the reason is true. If it's that nothing fits, it names the first such chamber that it would have written in. That "first" means reading order is only tested (pencil.stet).
- Entering a number writes it, rubs out exactly the notes described above, and changes nothing else. So it keeps rule 8, and never takes a chamber's last note. Entering a chamber's own number again changes nothing (entering.stet).
- A repeat in a tunnel never fits unless the marks allow a six in front of at least one of the two (entering.stet).
- Rule 4: right marks and strikes are still right after a pencil press, which then never says that something must be wrong. If they're right with a new number in, they're still right after its notes are rubbed out. A wrong number can rub out true notes (pencil.stet, entering.stet).
- Rule 9: given the marks from before an entry, correcting it starts from exactly the notes that the entry started from, even if the entry was itself a correction. If the last move didn't write the chamber's number, no note comes back. That code isn't given the answer. Fetching the earlier marks from Undo's history is only tested (correcting.stet).
- Making a note leaves the chamber's other notes alone, and erasing a number leaves them all. Striking out a combination changes no mark, and no other strike (sheet.stet).

**Hints** (hints.stet)

- A hint points out a wrong mark exactly when there is one, and the chamber that it names has one.
- It points out a strike exactly when the marks are right and a strike is wrong, and it names a wrong one. Taking the hint restores that combination, and changes nothing else.
- Any other hint is about a chamber with no number. It settles that chamber, or rules out something that the notes still allow, and it never rules out the true number. The clues that it names cross that chamber, and with the marks they leave exactly the numbers that it says.
- Taking such a hint leaves just those numbers in the chamber. If it enters a number, it rubs out just what entering that number by hand would. Take it out takes the number out, and brings back just what Erase would. No other hint changes another chamber.

**Progress** (progress.stet)

- In the record that's handed to the browser to save, a move in one nest leaves the other nests alone. It counts that nest as solved if its numbers solve it, counts no other, and forgets none. Saved moves can still be lost, in the ways listed above.
- The next nest that's offered is another unsolved one, as long as there is one.

## What's checked as the page runs

Each nest goes through the solver as it's opened, and one that doesn't come out with exactly one answer won't open (catalog.stet).

## What's only tested

- Each of the hundred numbers leads to the nest that was published under it, with its chambers and clues in the order that saves rely on. A save from the first release still means what it did.
- Reading a nest from its text, that its chambers are listed in reading order, and that no two of its chambers and clues share a place.
- All hundred nests can be solved without a guess, and by following hints alone.
- That there's a hint whenever a nest is unfinished, choosing which to give, that it names no clue that it could do without, that Fill it in writes a number and not a single note, and erasing wrong notes.
- Choosing which reason to give for a broken clue.
- On the screen, each clue points at the chambers that it counts. That's measured in Chromium, in two nests that each have all six directions.
- The page shows each clue's whole list, its color and its reach. That's read back for every clue of one large nest.
- Numbers, notes, strikes, pencilling, rubbing out, corrections, undo, restarting, reloading and other tabs' moves, which are compared with a plain model over nine long games. That includes one Undo taking back a whole press. Other tests have one Undo bring back the notes that a number rubbed out, or take back a correction.
- Rules 11 and 12, over drawn scrolls and presses on five or six screens.
- All else that the page draws and does, including the wording, the sizes of ants and notes, which numbers are dimmed and which chambers lit, the keys, the browser's storage, two tabs at once and a phone's screen. For keyboards other than the US one, the tests ask what each key means, and don't press it on the page. The shades themselves were only looked at.

## The code

In site/src, the files named above have the rules, proofs/ has the longer lemmas, game.stet has the state, scrolling.stet decides when the page scrolls, and app.stet puts the views together. digger/ is the command that invented the nests in site/src/nests. It orders each size by how slowly the solver gets through them, which is only a guess at how hard a person will find them.

The page uses Stet's look, icons, dialog, shortcuts and undo. It leaves out these parts.

- Tabs, for a chamber's clues and for the four sizes, since both are better seen side by side.
- Zoomable, for the nest, since it takes the arrow keys and double clicks. The browser's own pinch works.
- List keys, since the arrows move over hexagons and not along a list.
- Toasts, for hints and for why a press changed nothing, since those have to stay while the player thinks, and go when the marks change.
- Shortcuts, for the digits alone, since Shift with a digit types a different character on each keyboard.
