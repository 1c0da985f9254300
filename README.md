# Honeypot Tunnels

A hexagonal sum puzzle for people who enjoy cross sums. Give each chamber of the nest an ant that holds one to six drops of nectar. A clue at a tunnel's mouth adds up the ants that it points at, but an ant with six drops is so swollen that she plugs the way. There are a hundred nests, in four sizes.

Choose a chamber, and then a number. **Notes** switches to pencil notes. Press a clue to light its tunnel and open the combinations that it still allows, and press a combination to strike it out. **Hint** points out a mistake, or else names the clues that give the next step. The **?** button has the rules and the keys.

The page is written in Stet, whose pages are experimental. It has only been tried in Chromium. It needs Node 22.15 or later to build.

    stet run --watch    # serves it
    stet test           # runs the tests
    stet prove          # proves the claims
    stet release        # writes the site to site/dist

## The rules that it keeps

1. A clue includes the first six that it meets, and nothing beyond her.
2. No number repeats within the counted stretch.
3. The combination list drops an entry only when the clue or the player's marks rule it out.

Where the brief is silent, these were decided.

- The player's marks include their notes, so a chamber with notes is taken to hold one of them. Only the marks in a clue's own tunnel affect its list.
- A tunnel with no six is counted to its end. A line of chambers with no clue has no rule, and may have repeats. A tunnel may have a clue at each end.
- Only numbers turn a clue green or red. A combination that's struck out by hand stays in the list with a line through it, and affects nothing else.
- A number hides its chamber's notes until it's erased. A note made in a filled chamber takes the number out.
- Each nest's marks are saved in the browser, and a nest stays counted as solved if it's cleared. `?nest=40` links to a nest.
- Undo goes back only as far as the last reload, change of nest, or move in another tab.

## What's proved

These hold for every input on which the function returns.

- The test of whether a tunnel meets its clue follows rules 1 and 2, and nothing behind a six can change its answer (tunnel.stet).
- Rule 3: if some way of filling a tunnel meets its clue and agrees with the player's numbers and notes, its combination is in the list. Every entry adds up to the clue (combinations.stet, sheet.stet).
- A clue that's judged met or broken stays so, however its empty chambers are filled (verdict.stet).
- If the solver gives an answer, that answer meets every clue and no other does (solver.stet). Each nest goes through the solver as it's opened.
- If the player's marks are right so far, the numbers that a hint works out for a chamber include the true one (hints.stet).
- Recording one nest's marks leaves the other nests' marks alone, and no solved nest is forgotten (progress.stet).

## What's only tested

- The list has no impossible entries. It's compared with trying every filling of generated tunnels.
- A clue is judged met or broken as soon as it can be, and the reason given is the right one.
- Which chambers a clue's tunnel runs through, and reading a nest from its text.
- All hundred nests can be solved without a guess, and by following hints alone.
- Noticing that a nest is solved, and choosing which hint to give.
- All that the page draws and does, including the ants' sizes, the keys, undo, the browser's storage, two tabs at once and a phone's screen.

## The code

In site/src, the files named above have the rules, game.stet has the state, and app.stet puts the views together. digger/ is the command that invented the nests in site/src/nests. It orders each size by how slowly the solver gets through them, which is only a guess at how hard a person will find them.

The page uses Stet's look, icons, dialog, shortcuts and undo. It leaves out these parts.

- Tabs, for a chamber's clues and for the four sizes, since both are better seen side by side.
- Zoomable, for the nest, since it takes the arrow keys and double clicks. The browser's own pinch works.
- List keys, since the arrows move over hexagons and not along a list.
- Toasts, for hints, since a hint has to stay while the player thinks about it.
- Shortcuts, for the digits alone, since Shift with a digit types a different character on each keyboard.
