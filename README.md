# How the Goat Got Elected

A logic puzzle. Twelve villagers each ranked four candidates for mayor, and the goat won. From a half-eaten tally sheet, a few head-to-head totals and the village gossip, you work out every ballot. Then you watch them slide from pile to pile until the goat takes office.

- Click a face to place it, and click again to take it back. Right-click, or switch to **Cross out**, to rule one out. You can also type a ballot as its initials.
- Each clue is ticked once your marks fit it, and turns red if they break it. Press a number to see which voters count toward it.
- **Hint** says where to look, then explains the step, and then offers to mark it.
- Any full grid can be counted, so a wrong one may tie or elect the Baker.
- There are three levels of numbered villages. The address names the puzzle, and your marks are saved in your browser.

It's written in Stet, whose pages are experimental. It has only been tried in Chromium, and needs Node 22.15 or later to build.

    stet run --watch    # serves it at http://127.0.0.1:8080
    stet test           # runs the tests
    stet prove          # proves the claims
    stet release        # writes the site to site/dist

## The rules that it keeps

These are proved, by claims in site/src/rules.

- **A ballot ranks every candidate once.** However a row is marked, it can still be finished as such a ballot.
- **A ballot counts for exactly one survivor in each round,** which is its highest choice who's still in. The piles add up to the number of ballots, and a ballot only moves when its candidate drops out.
- **Whoever drops out has strictly the fewest votes,** and the count stops early only at a tie for that.
- **In every puzzle the goat wins with no such tie, and every clue is true.** This is checked each time that a puzzle is made, and it's proved that none gets past the check.
- **Every puzzle has exactly one answer,** down to the lower choices that the count never reaches. A solver is run on each new puzzle, and it's proved that if the solver finishes, no other twelve ballots fit the clues.
- **A clue is never wrongly judged to fit or to be broken** by the marks so far.
- **A hint only blames a row that's wrong, and only advises marks that are true.**

These are only tested.

- The setter finds a puzzle for any level and number, and the goat comes from behind in it.
- There's always another hint until the grid is right, so you never have to guess.
- A clue does get ticked or flagged once the marks settle it.
- Each kind of clue, as `clue.stet` defines it, means what its English sentence says. The proofs take those definitions as given.
- All that the page draws and does, including that every clue is shown, the count, undo and saving.

## Where the brief was silent

- The count always runs three rounds, even if someone has a majority sooner. A 6–6 final is a tie for elimination, so the setter rejects it.
- The order in which the losers dropped out is always shown. Only numbers are eaten.
- "Neighbors" are the four voters of one lane.
- Numbers that you pencil into the sheet are notes, and aren't needed to win.
- If a new mark contradicts older ones in its row, the older ones are rubbed out.

## The code

site/src/rules has no state or views. Read it in this order: `ballot`, `runoff`, `clue`, `sheet`, `options`, `solver`, `puzzle` and `setter`, and then `marks`, `hint` and `replay`. Beside it, `game` holds one puzzle's state, `words`, `hint_words` and `commentary` have the English, art/ has the drawings, and the rest are views.

Saved marks and links name a puzzle only by its level and number, so a change to the setter changes what they mean. A test pins the first puzzles to warn of that.

The page uses Stet's look, icons, dialogs, tabs, toasts, tooltips, shortcuts and undo, and its data table for the tally sheet. It leaves two parts that might have fitted.

- **extra/data_table, for the ballot grid.** The grid is split into lanes that have gossip of their own, each cell holds four buttons, and nothing is sorted or edited as text.
- **extra/sortable, for ranking by dragging.** A sorted list always gives a whole order, and solving needs to say "not last" or "don't know yet".
