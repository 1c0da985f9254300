# Honeypot Tunnels

This is a hexagonal sum puzzle for people who enjoy cross sums. Give each chamber of a nest an ant that holds one to six drops of nectar. A clue at a tunnel's mouth adds up the ants that it points at, but an ant with six drops is so swollen that she plugs the way. There are a hundred nests, in four sizes.

## Run it and play

You need Stet, and Node 22.15 or later. Run this, and open <http://127.0.0.1:8080/?nest=1>.

    stet run --watch

The first nest looks like this, with letters here for its chambers.

               7↙  10↙
        9→   a   b    9↙
           c   d   e
             f   g   ←5
              9↗  10↖

1. Press **Hint**. It selects g, and says "Together, the clues 9 southwest and 5 west leave only 4 for this chamber." Type 4, and an ant appears.
2. Press the clue 5. Its tunnel lights up, and its list has one combination left, 1 and 4. Select f and type 1, and the clue turns green.
3. Press **Pencil all**, which notes the numbers that fit each empty chamber. The only note in e is 5, so select e and type that.
4. Select d and type 6. The 10 at the bottom turns green while a is still empty, since it counts 4 and 6 and then stops.

**Notes** switches to writing notes of your own, and pressing a combination strikes it out. The **?** button explains the other controls and the keys.

## Rules that must always hold

A player's *marks* are the numbers and the notes that show. Marks are *right* if they leave every chamber its true number, and strikes are right if the answer uses no struck combination.

A clue *allows* a number in a chamber if some filling of its tunnel puts the number there, meets the clue, agrees with that tunnel's marks, and uses no combination that's struck out from that clue. A number *fits* if every clue that crosses the chamber allows it, each judged alone.

1. A clue includes the first six that it meets, and nothing beyond her.
2. No number repeats within the counted stretch.
3. A clue's list drops a combination only when the clue or the player's marks rule it out.
4. While the marks and strikes are right, nothing that the page does to the notes rules out a true number.
5. Pencilling leaves every number that fits, and no other.
6. Entering a number adds no note, and changes no note of a different number, no other chamber's number and no strike. The one exception is the notes that a correction brings back.
7. Correcting the number that has just been entered leaves no note missing because of the slip. Which notes come back never depends on the answer.
8. A pencil press, an entry with its rubbing out, and a correction are each one move, and one Undo puts back exactly what was there.
9. Existing saves open with all their marks.
10. At any scroll, a tap that selects a chamber or changes marks or strikes leaves the nest and the pad where they are on the screen, except as in rule 11.
11. When a press brings up a hint, the finish or the reason that nothing was pencilled, the page scrolls just far enough to show all of it, with its button. On an upright screen a hint's chamber shows too, if there's room for both, as there is at 375 by 553.

## Smaller decisions

### Clues

- A tunnel with no six is counted to its end, and may have a clue at each end. A line of chambers with no clue is no tunnel, and may have repeats.
- A list goes by the marks in its own tunnel. A chamber with notes is taken to hold one of them, even its first. A struck combination stays in the list with a line through it, and drops no other.
- Only numbers turn a clue green or red.
- A tunnel is lit or tinted as far as its first six. While its first chamber is empty, the sentence under its list says where that six is, unless she's last.

### Numbers and notes

- A number hides its chamber's notes until it's erased. Making a note there takes the number out.
- Entering a number, by the pad, a key or a hint, rubs it out of the notes in its tunnels, even when it replaces another. Pressing a chamber's own number is no move, and rubs nothing out.
- A chamber's only note stays, and so do hidden notes. A lone note never turns into a number.
- A note also stays if it still fits, judged with the new number in and nothing yet rubbed out. Rule 4 needs that, since the middle row of nest 6 is 4 6 4. The answer isn't consulted, as that would give chambers away.
- A *correction* replaces a number or takes it out, by Erase, a note or a hint, while its entry is the move that Undo would take back. It first brings back the notes that the entry rubbed out. A new number then rubs out its own, and can be corrected in turn. At any other time, no note comes back.

### Pencilling and hints

- **Pencil in** sets the selected chamber's notes to the numbers that fit, so existing notes can only shrink. It leaves a chamber with a number alone. **Pencil all** does that for each chamber with no number or notes, going by the marks from before the press. Both write only ordinary notes.
- A pencil press that changes nothing is no move, and the page says why. If nothing fits a chamber that it would write in, it writes nothing anywhere, selects the first such chamber in reading order, and says that some mark or strike must be wrong.
- **Show what fits** dims the numbers that wouldn't fit the selected chamber if it were blank. They can still be written. The switch starts off, is remembered across nests, tabs and reloads, and is no move.
- **Hint** points out a wrong mark first. Next comes a wrong strike, for which it opens the list and offers to restore the combination. Otherwise it names the clues that give the next step, disregarding strikes. A solved nest has no hint, whatever is struck out.
- A hint lights each clue that it names, with its tunnel. The chamber's other tunnels are tinted more softly.

### Saving

- Each nest's marks are saved in the browser, and a nest stays counted as solved if it's cleared. A move starts from the newest save, so it keeps what another tab has written.
- `?nest=40` links to a nest, so a nest never changes its number. The bare address opens, and reloads into, the nest that any tab last wrote in.

### The screen and the keys

- Each note keeps its own place in a chamber. On a phone, held either way, and in a window up to 864 pixels wide, notes are as large as six can be. On a wide screen they're no larger than the clues' totals.
- A 360 by 640 phone shows nest 100, the pad, the pencil buttons and one whole list. A hint, or the reason that nothing was pencilled, pushes the list down until the next move or selection.
- For rule 10, lists that shrink may leave empty room at the page's foot, until the next press after scrolling up.
- Choosing a solved nest scrolls to its finish. Loading the page doesn't, and nor does another tab's move.
- Enter lights the selected chamber's tunnels in turn, or presses the button or clue that has the focus. Each other key in the help takes the focus to the selected chamber, and only the arrows scroll to it.
- A key that types a non-Latin letter, or a Hindi or Thai vowel sign, goes by its place on a US keyboard. Latin letters go by the letter, even with accents.

## Limits

- Stet's pages are experimental, and this one has only been tried in Chromium.
- Undo goes back up to a thousand moves, but not past a reload, a change of nest, or another tab's move in the same nest.
- Of two tabs' moves within a few milliseconds, one may be lost, even in different nests. A killed browser may lose about a minute's moves.
- A save that can't be read is set aside, and every nest starts blank, with no message. The page can't restore it.
- Shift makes a note only with the top row's digits, and not on a keyboard that needs Shift to type them, as a French one does. **N** switches to notes there too.
- A phone on its side needs scrolling to reach the pad.
- Next nest keeps the scroll, so at 375 by 553 a nest's top rows can open off the screen.
- A slow second tap on Next nest can strike out a combination.
- In a contrast theme, the picker doesn't show which nests are solved.
- Large text can bring the phone's layout to a wide window.
- A hint's sentence doesn't name its chamber.
- Hint can point to notes that a slip rubbed out, before it points to the slip.

## What's proved

The proofs cover the code that works out the puzzle's rules, whenever it gives an answer. They stop short of the page.

- **Tunnels** run straight from their mouths, skip no chamber and end where the chambers do. Each direction's angle is the way that it counts (nest.stet, hex.stet).
- **A clue** is met just as rules 1 and 2 say. Going by numbers alone, it's judged met exactly when every way of finishing its tunnel meets it, and broken exactly when none does. A repeat or a sum that's reported is true, with the sum taken to the first six or gap (tunnel.stet, verdict.stet).
- **A list** has a combination, once, exactly when some filling gives it, meets the clue and agrees with the tunnel's marks. That's rule 3, both ways (combinations.stet, sheet.stet).
- **A nest** is solved exactly when it's full and every clue is met. An answer from the solver meets every clue, and no other does (sheet.stet, solver.stet).
- **The numbers found to fit** are exactly those defined above, also for Show what fits (fitting.stet).
- **Pencilling** writes exactly the notes described above, as in rule 5, and changes nothing else. It gives a reason exactly when it changes nothing, and the reason is true (pencil.stet).
- **Entering** writes the number, rubs out exactly the notes described above, and changes nothing else, as in rule 6. A repeat is spared as fitting only where a six could stand in front of one of the two. A chamber's own number changes nothing (entering.stet, marking.stet).
- **Rule 4** holds for pencilling, which then never says that something is wrong. It holds for rubbing out if the marks are right with the new number in (pencil.stet, entering.stet).
- **A correction,** given the sheet from before the entry, starts from exactly the notes that the entry started from, as in rule 7. If the last move didn't enter that number, no note comes back. This code isn't given the answer (correcting.stet, marking.stet).
- **A note** leaves its chamber's other notes alone, and erasing a number leaves them all. A strike changes no mark and no other strike (sheet.stet).
- **A hint** names a wrong mark exactly when there is one, and otherwise a wrong strike exactly when there is one. Any other hint settles or narrows a chamber with no number, and keeps its true number. Its clues cross that chamber, and with the marks leave exactly what it says (hints.stet).
- **Taking a hint** restores just that combination, or leaves just those numbers. It changes other chambers only as entering or erasing by hand would (hints.stet).
- **The record that's saved** changes only for the nest that's played. It counts that nest as solved when its numbers solve it, counts no other, and forgets none. Next nest offers another unsolved one while there is one (progress.stet).

That a nest has exactly one answer is checked each time it's opened, and one that fails won't open (catalog.stet).

## What's only tested

- Rules 8 to 11 are only tested, and so is fetching the earlier sheet for a correction. Nine long games compare marks, strikes, pencilling, corrections, Undo, restarting, reloading and other tabs with a plain model. Rules 10 and 11 are tried at random scrolls on five or six screens.
- Each nest is read from its text as it was published, with its chambers in reading order and no two things in one place. Each can be solved without a guess, and by hints alone.
- Tests check that an unfinished nest has a hint, which hint is chosen, that it names no spare clue, that Fill it in writes a number, and that Erase them erases. They also check which reason a broken clue gives.
- Everything that the page draws and does is only tested, including the wording, the keys, the browser's storage, a phone's layout and the example above. Where clues point is measured in two nests, and every list is read back in one large nest.
- For keyboards other than the US one, tests ask what each key means, but don't press it. The shades of color were only looked at.

## The code

    stet test       # runs the tests
    stet prove      # proves the claims
    stet release    # writes the site to site/dist

The code is in site/src. The files named above have the rules, and app.stet puts the views together. To follow a press, start in moves.stet.

- game.stet has the open nest and its save. The rest of the state is in history.stet, selection.stet, messages.stet and switches.stet.
- keys.stet and focus.stet have the keyboard, still_pad.stet keeps rule 10, and scrolling.stet keeps rule 11.
- The plain models are in plain_game.tests and plain_fitting.tests. Keep them, and each spec function, apart from the code that they check.

digger/ is the command that invented the nests. It orders each size by how slowly the solver gets through them, which is only a guess at how hard they are.

The page uses Stet's look, icons, dialog, shortcuts and undo. It leaves out these parts.

- Tabs would hide clues or sizes that are better seen side by side.
- Zoomable would take the arrow keys and double clicks. The browser's own pinch works.
- List keys move along a list, and not over hexagons.
- Toasts wouldn't stay while the player thinks, as a hint has to.
- Shortcuts aren't used for the digits, since Shift with a digit types a different character on each keyboard.
