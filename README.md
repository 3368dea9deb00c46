# How the Goat Got Elected

A logic puzzle. Twelve villagers each ranked four candidates for mayor, and the goat won. From a half-eaten tally sheet, a few head-to-head totals and the village gossip, you work out every ballot. Then you watch them slide from pile to pile until the goat takes office.

- Click a face to place it, and click again to take it back. Right-click, or switch to **Cross out**, to rule one out. You can also type a ballot as its initials.
- Each clue is ticked once your marks fit it, and turns red if they break it. Press a number to see which voters count toward it.
- Press a voter's portrait or name to follow their ballot through the rounds, in a note and on the tally sheet.
- **Hint** says where to look, then explains the step, and then offers to mark it.
- Any full grid can be counted, so a wrong one may tie or elect the Baker.
- There are four levels of numbered villages. The address names the puzzle, and your marks are saved in your browser.
- At **Ravenous**, the goat has eaten the losers' names too. The sheet's rows are First out, Second out, Runner-up and the Goat, and you mark who's who there as you would a ballot.

It's written in Stet, whose pages are experimental. It has only been tried in Chromium, and needs Node 22.15 or later to build.

    stet run --watch    # serves it at http://127.0.0.1:8080
    stet test           # runs the tests, and with --scripts test/ too, which needs Python 3.10
    stet prove          # proves the claims
    stet release        # writes the site to site/dist

## The rules that it keeps

The rules in bold are proved, by claims in site/src/rules and a few in `app.stet`, `game.stet` and `villages.stet`. All of the proofs stop at the same places.

- They're about the rules, and not the page around them. That a click or a key uses the right rule, and that the answer is drawn and put into English rightly, is only tested.
- They take each clue to mean what `clue.stet` says. That its sentence on the page means the same is only tested.
- They don't rule out a panic or a hang.

**Ballots and the count**

- **A ballot ranks every candidate once.** However a row is marked, it can still be finished as such a ballot.
- **Each loser can still be given one row of the sheet,** however the eaten names are marked.
- **A mark that you add rubs out only marks that can't stand with it and the rest,** in a ballot or among the names. What goes when you take a mark back is only tested.
- **A ballot counts for exactly one survivor in each round,** which is its highest choice who's still in. The piles add up to the number of ballots, and a ballot only moves when its candidate drops out.
- **Whoever drops out has strictly the fewest votes.** The count stops early if two share the fewest, and only then.
- **The count that you watch keeps those rules, for any full grid.** The rounds come in order, each has its true loser or a real tie, and the winner has more than half of the last round's votes. The totals that are shown and announced are only tested.
- **The goat takes office for the right ballots and names, and for no others,** and only after winning the count. There's nothing to count while a ballot or a name is in doubt.
- **Each card has a place of its own in the right pile, and every pile fits the room that it's given.** On a phone, a pile is only made smaller if it wouldn't fit.

**Puzzles**

Each puzzle is checked as it's made. It's proved that one which passes keeps the first three rules here, and one that failed wouldn't open.

- **In the answer, the goat wins with no tie, and every clue is true.** If the sheet names the losers, they drop out in its order.
- **There's exactly one answer,** down to the lower choices that the count never reaches. No other twelve ballots fit the clues, in any order of the losers that the sheet allows.
- **The answer needs no clue that the page has no place for.** The sheet's uneaten names and numbers, the head-to-heads, and the gossip for each row and lane are enough.
- **A clue is never wrongly judged to fit or to be broken, and a voter is never wrongly found.** Each verdict holds however your ballots and names are finished.
- **Once the ballots and names are all filled in, every clue either fits or is broken.** A wrong answer always breaks one, which may be the order of the losers.

**Hints**

- **A hint only blames a row or names that are wrong, and only advises marks that are true.**
- **Following a hint never rubs out a true mark,** even after a slip. "Mark it for me" makes all of the hint's marks and no others. "Rub it out" leaves no wrong mark in what was blamed, and touches no ballot if that was the names. That it adds no mark to a ballot is only tested.
- **Its advice is new, and needs no peek at the answer.** It follows from your marks, the gossip about single voters, and at most one other clue, which may be worked out from the sheet. It takes no name for granted that your marks leave open.
- **When its ballot marks are grouped by voter to be put into words,** none is left out or given to the wrong voter.
- **A hint stops applying once you reopen a ballot or an order of losers that it took to be ruled out,** or once what it blamed is right.
- **It also stops applying once the rumor that it uses is judged to be broken,** by a ballot or by a name. That its words quote no other rumor is only tested.

**Following a voter**

- **A round's list has just those whose pile the ballot could be in,** by its row's marks and the names that are still open. They're in the order Baker, Squire, Vicar, Goat.
- **A box's answer is yes just when the ballot must count toward it, and no just when it can't.** However the row and the names are finished, the ballot's pile is in the list, and its box isn't a no.
- **The list and the boxes agree.** Where a row's name is known, its box is a no just when the list lacks that name, and a yes just when the list has that name alone. That pressing a number says the same is only tested.
- **Pressing a voter, or closing their note, doesn't touch what's saved.** That it changes no tick, "found" or step of Undo is only tested.

**Clearing**

- **Clear never runs without a yes to a question.** That the yes clears only the marks that it was about is only tested.

**Links**

- **A village's own level and number always name it, and a link is never read as a village with another level or number than it gives.** Where a missing part is taken from, and the notice for a mangled link, are only tested.

These are only tested.

- The setter finds a puzzle for any level and number, and below Ravenous the goat comes from behind in it. The tests draw a sample. Before Ravenous was added, all 2,999,997 other villages were made once, in a native build, with no panic or hang. The first 30,000 of Ravenous have been made and finished by hints in the same way.
- Only a hint gives away an eaten name. The clues of a Ravenous village don't hold the true order, and ticks, counts and objections are worked out from those and your marks. No claim says that the page uses nothing else. Eight villages are read back under the same marks, and one stalled count under all six orders.
- Ravenous Nos. 1 to 100 vary as the rules below say, hints finish each one, and a search that doesn't use the solver finds just one answer to each. Their time to open was measured by hand, and was under two seconds with Chromium's own start.
- A village stays the same. Every clue of each level's first puzzle is pinned, and so is a fingerprint of 33 puzzles at each level, the form that marks are saved in, and the hints of 20 puzzles at each level below Ravenous.
- There's always another hint until the grid and the names are right, so you never have to guess. The voters and numbers in its explanation are the true ones, and it says which of your names it uses.
- A hint's words, read back, give the marks that following it makes, in the grid's order and with a sentence for each set of marks. The rings are compared with the words all through one village, and all through another after a mark is made under each hint.
- Each kind of note, and the longest hint that's known, is measured in 23 windows from 320 to 1248 px wide and 320 to 667 px high. On a phone either way up, a hint's words are scrolled to their end, and its first row or its name comes into sight above it.
- On a grid that isn't full, a rumor or a number is ticked or flagged as soon as the marks settle it. The order of the losers may be flagged later, once a loser can't have fewer votes than some one rival.
- Every clue is shown, and a wrong full grid has one flagged. The numbers are read back from 15 villages that have every order of losers, and seven Ravenous ones, and the gossip from 32, which have every kind of rumor.
- Numbers carry "Fits", "Broken" and how many are found in their `aria-description`, which the tests read back.
- The count's words, totals and stamps are those of a plain model, in `clerk.tests`. In a landslide, every card is in sight in a 1280×720 window. In a 375×667 window, the sizes and what's in sight are measured in every round of four counts. In one as short as a phone on its side, the count has to be scrolled.
- A followed voter's note, the boxes and pressing each number are read back against a plain model in 15 villages that have every order of losers, and in eight Ravenous ones with names missing. In a 375×667 window the note is in sight, and the labels cover no number and make the sheet no taller.
- Links with 63 pairs of a level and a number, each missing, readable or mangled, open what a plain model says. The mangled ones give the notice, and move no level's place.
- High contrast is emulated in Chromium by `test/high_contrast.py`, in one light theme and one dark. It measures the pixels of each kind of control that can be pressed.
- A hint that's up still applies and has no other note beside it, and a count that's up is of the grid's ballots and names. Page tests check these after every event.
- All else that the page draws and does, including undo, saving and the shortcuts, which work anywhere outside a field or a dialog.

## What the owner has settled

These must always hold.

- The grid is only cleared after a yes, and only the grid that was asked about.
- A hint's words, its rings and **Mark it for me** all give the same marks.
- No hint is up while a rumor that it quotes is red.
- Every village, link and saved mark means what it did before.
- A link opens the village that it names, or the page says that it couldn't.
- Only a hint gives away an eaten name. All else that's shown, ticked, counted or read out follows from the clues and your marks alone.
- Every Ravenous village has exactly one answer, ballots and names together, across all six orders.
- A voter's note, the sheet's boxes and pressing a number never disagree about that voter.
- Following a voter changes no mark, tick, "found" or village.

And these are the rules that go with them.

- **Clear asks first,** with the focus on "Keep my marks". "Clear it" is one step for Undo, and pencilled numbers stay. Any other way out leaves the marks, Undo, Redo and a hint as they were. If the village changes, the question goes and nothing is cleared.
- **An explained hint says every mark in words,** in the grid's order, and rings it too. Voters with just the same marks share a sentence.
- **A note takes a third of the height at most,** whichever way a phone is held. Its words scroll by touch or keyboard, and its buttons stay in sight.
- **A screen reader is told "Fits" or "Broken" for a number,** pencilled or not, along with how many are found. A number that's neither ticked nor flagged says neither. Nothing more is promised, and the page hasn't been tried with a screen reader.
- **In high contrast,** light or dark, a pressed voter or number has the theme's highlight, and its words have a contrast of at least 4.5 to 1.
- **The count can be read in a 375×667 window.** Names are 11 px or more, and the faces on a card at least 14 px across. While no pile has more than seven cards, the cards, totals, announcement and buttons are all in sight. A taller pile may be smaller.
- **Marks are kept in the browser's ordinary storage.** Its limit is that a browser that's killed may lose the last minute's marks. It also holds only about 5 MB. If it's full the page says so, and unsaved marks go when you leave the village.
- **A friend's link moves your place in a level.** Each level reopens at the village that was last seen, however it was reached. No marks are lost.
- **A mangled link isn't guessed at.** If the address gives a level or a number that can't be read as one, the page opens the village that was last seen, or Easy No. 1 if there's none. It shows a notice, which is also read out, such as "That link doesn't name a village, so this is Easy No. 50." No level's place moves.
- **A link may leave a part out,** with no notice. With only a level, it reopens that level's last village, or its No. 1. With only a number, it opens that number at the level that was last seen, and with neither, the village that was last seen. Other parts of an address are ignored.
- **In a 375 px window** the four levels are on one line, and Hint is on the first row of tools, even on a touch screen.

These limits are settled as built.

- A number that's pencilled in another tab ends Undo in this one.
- The warning that storage is full may cover the tools until it's dismissed.
- The Tab key stays as it is. It may stop on a number that the tools hide, and after "Tell me more" it's a long way back to the note.
- The rules for 375 px are for the browser's usual size of text.

### Following a voter

- **The note** lists, for each round, everyone whose pile the ballot could be in by your marks, in the order Baker, Squire, Vicar, Goat. The losers go out as the sheet has them, whatever the other ballots would do to the count. Gossip and totals don't narrow the list. It appears and is read out as a pressed number's note is, and it fits a 375 px window.
- **A box of the tally sheet** says "yes" if the ballot surely counts toward it and "maybe" if it may, and is otherwise dimmed. Eaten boxes take part, and head-to-heads don't. Numbers, stamps, ticks and "found" stay readable, in the numbers that come up over the grid too. The voter's row is lit.
- **Both keep up with your marks** until you press another voter, or stop by the same voter, the note's close button, Escape or leaving the village. There's one note at a time, so a voter, a number and a hint each put the others away. Following isn't saved, and is no step for Undo.

### Ravenous

- **The sheet** has lost the three losers' names and two of its nine numbers. Each piece of gossip means just what its English says, whoever went out when.
- **Names are marks.** They're placed, crossed out and taken back as in a ballot, and saved, undone, cleared and shared between tabs with the grid. Two names settle the third. A pencilled number stays with its row. On a phone they can be marked in the numbers that come up over the grid.
- **Your names leave some of the six orders open.** A clue is ticked only if it fits under all of those, and flagged only if it's broken under all. A voter is found only if they count toward the number under all. The line under the sheet judges whether your ballots put the losers out as you've named them, with no ties.
- **The count needs the names** as well as the ballots, and the page says what's missing. The goat takes office only if both are right. An objection speaks of your names and the clues that you break, and never of the true order.
- **Hints cover names.** A wrong name is blamed as a wrong row is. No hint relies on a name that you haven't marked, and one is put away if you take back a name that it rests on.
- **The goat needn't trail,** but it wins with no tie, and the first out has a ballot to pass on. Nos. 1 to 100 have at least 18 sets of nine numbers, none more than 15 times, and all six orders. In at least 40 the goat isn't the sole leader of round 1. In at least 90, hints mark ballots before and after the last name, and use the sheet's numbers after it. Each opens within three seconds.

## Where the brief was silent

- The count always runs three rounds, even if someone has a majority sooner. A 6–6 final is a tie for elimination, so the setter rejects it.
- Below Ravenous, the order in which the losers dropped out is shown, and is ticked or flagged like any other clue.
- At Ravenous, gossip says that a ballot moved "between rounds 1 and 2", since "when the Squire dropped out" would name a loser. The finalists may be paired in a head-to-head, since leaving them out would tell who wasn't the runner-up.
- Two Ravenous sheets are different sets of numbers if any box differs.
- An objection at Ravenous says how many clues your marks break, and those are flagged on the page.
- A hint about the names crosses out one face at a time. A hint rests only on the name marks that it can't do without, and starts by saying what those show.
- On a phone, the line that says what the count is missing is only shown at Ravenous, and its numbers come up with a switch between Place and Cross out.
- At Ravenous, a followed ballot goes by every order that your names leave open. The note names candidates and the boxes are rows, so one may be sure while the other isn't. With the Squire first and no names marked, the note says "Round 1: the Squire", and all three losers' boxes say "maybe".
- The Tab key stops at each voter, as it does at each number. The keys that mark a ballot do nothing there.
- A link's level or number that's there but empty counts as mangled. The notice stays until it's dismissed or the village changes, so that it isn't missed in a tab that was opened for later. Until then it may cover a note, or some tools on a phone on its side.
- "Neighbors" are the four voters of one lane.
- Numbers that you pencil into the sheet are notes, and aren't needed to win. A key that wouldn't leave a number from 0 to 12 is refused.
- If a new mark contradicts older ones in its row, the older ones are rubbed out. If the new one comes from a hint, it's the row's wrong marks that go.
- Clear's question is about the marks as they stand. If another tab changes them meanwhile, the question goes and nothing is cleared. A tab that slept through the change shows the new marks in place of clearing them.
- A hint stays up while you work through it. Its words don't change, but a face loses its ring once it's placed or ruled out, even by a slip. It's put away if you take back or overwrite a mark that it rests on, or as soon as the rumor that it quotes turns red, explained yet or not. One that uses a clue also goes if a row that it rests on comes to deny that voter's own gossip. A number that turns red doesn't put it away. Undo, Redo, Clear and a change from another tab always put it away.

## The code

site/src/rules has no state or views. Read it in this order: `ballot`, `runoff`, `fate`, `clue`, `sheet`, `evidence`, `options`, `solver`, `puzzle` and `setter`, and then `marks`, `names`, `trail`, `hint`, `replay` and `piles`. Beside it, `game` holds one puzzle's state, `words`, `hint_words` and `commentary` have the English, art/ has the drawings, and the rest are views.

Saved marks and links name a puzzle only by its level and number, so a change to the setter changes what they mean. The pins in `setter.tests` warn of that.

The page uses Stet's look, icons, dialogs, tabs, toasts, tooltips, shortcuts and undo, and its data table for the tally sheet. It leaves two parts that might have fitted.

- **extra/data_table, for the ballot grid.** The grid is split into lanes that have gossip of their own, each cell holds four buttons, and nothing is sorted or edited as text.
- **extra/sortable, for ranking by dragging.** A sorted list always gives a whole order, and solving needs to say "not last" or "don't know yet".
