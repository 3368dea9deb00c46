# How the Goat Got Elected

This is a logic puzzle that you play in a browser. Twelve villagers each ranked four candidates for mayor. Round by round, whoever had the fewest votes dropped out, and their ballots moved to the next choice. Somehow, the goat won.

You work out every ballot from a half-eaten tally sheet, a few head-to-head totals and the village gossip. Then you watch the ballots slide from pile to pile until the goat takes office.

## Run it, and play a village

You need Stet, the language that it's written in, and Node 22.15 or later. Run this in the project's folder:

    stet run

Then open <http://127.0.0.1:8080/?level=easy&village=1>, which is Easy No. 1.

1. The gossip beside Bert says "Bert voted Vicar, Goat, Squire, Baker, out loud." In his row, click the Vicar under First, the Goat under Second and the Squire under Third. The Baker fills the last place, and the gossip is ticked.
2. The gossip beside Ada says "Ada peeked, and copied Bert's ballot exactly." So she put the Vicar first too, and that's your first deduction. Click it in her row.
3. On the tally sheet, the Vicar's 3 in round 1 now says "2 found". So just one other voter put the Vicar first.

Go on until every row is full, and press "Count the ballots". Click a placed face to take it back, and right-click one to cross it out. Press a number to see who counts toward it, or a voter to follow their ballot. If you're stuck, press "Hint". "How to play" lists the keys.

There are four levels of numbered villages: Easy, Tricky, Stubborn and Ravenous. At Ravenous the goat has eaten the losers' names too, and you work those out as well.

## What is proved, and what is only tested

Stet proves a claim for every input. It's proved here that a village which opens has exactly one answer, that the count keeps the election's rules, that no clue is wrongly judged, and that a hint is true. In the rules below, **what's in bold is proved**, and the rest is only tested. The proofs stop in three places.

- They cover the rules, and not the page around them. That a click or a key uses the right rule, and that the result is drawn and put into English rightly, is only tested.
- They take each clue to mean what `clue.stet` says. That its sentence means the same is only tested.
- They don't rule out a panic or a hang. Each puzzle is checked as it's made, and one that failed wouldn't open. That every number has a puzzle, and that hints can finish it, is tested on samples. Every village below Ravenous, and 100,000 at Ravenous, has also been made once outside the tests.

The tests play the page and read it back. They compare the count, links and a followed ballot with plain models, and a separate search solves Ravenous Nos. 1 to 100. They pin 33 puzzles and 20 villages' hints at each level, and the saved form. All of this is in Chromium or a simulated browser, with phones and high contrast emulated, and with no screen reader. Stet's pages are experimental.

    stet prove            # proves the claims
    stet test --scripts   # runs the tests, and test/ too, which needs Python 3.10
    stet release          # writes the site to site/dist

## Rules that must always hold

1. **Every village has exactly one answer,** down to the lower choices that the count never reaches. **At Ravenous that's the ballots and names together, across all six orders of losers.**
2. Only a hint gives away an eaten name. All else that's shown, ticked, counted or read out follows from the clues and your marks alone.
3. A village, a link or a saved mark never changes its meaning.
4. A link opens the village that it names, or the page says that it couldn't. **It's never read as another level or number than it gives.**
5. **The grid is only cleared after a yes,** and only the grid that was asked about.
6. A hint's words, its rings and "Mark it for me" all give the same marks.
7. No hint is up while a rumor that it quotes is red. **A hint stops applying once the rumor that it uses is judged to be broken, by a ballot or by a name.**
8. A voter's note, the sheet's boxes and pressing a number never disagree about that voter. **The note and a box agree wherever the box's row has a known name.**
9. Following a voter changes no mark, tick, "found" or village, and is no step for Undo. **Pressing a voter or closing their note doesn't touch what's saved.**

## The other rules

### Villages

- **In the answer, the goat wins with no tie, and every clue is true. The answer needs no clue that the page has no place for.**
- The first out always has a ballot to pass on. Below Ravenous the goat comes from behind, and the order of the losers is shown, as a clue like any other.
- "Neighbors" are the four voters of one lane.
- A Ravenous sheet has lost the losers' names and two of its nine numbers. Its rows are First out, Second out, Runner-up and the Goat.
- Gossip means just what its English says, whoever went out when. At Ravenous a ballot moved "between rounds 1 and 2", and the finalists may be paired in a head-to-head, since anything else would tell a name.
- Ravenous Nos. 1 to 100 have all six orders, and at least 18 sets of nine numbers, none more than 15 times. Two sets differ if any box does. In at least 40, the goat isn't the sole leader of round 1. In at least 90, hints mark ballots before and after the last name, and use the sheet's numbers after it. Each opens within three seconds, which is measured by hand.

### Marks

- Ballots and eaten names are marked in the same way: placed, crossed out, taken back, typed as initials, saved, undone and cleared. Two names settle the third.
- **However they're marked, a row can still be finished as a ballot that ranks everyone once, and each loser can still be given one row of the sheet.**
- **A new mark rubs out only marks that can't stand with it and the rest.** The oldest go first, but if the new one comes from a hint, it's the wrong ones that go.
- A number that you pencil into the sheet is a note, and isn't needed to win. It stays with its row, whoever is named there. A key that wouldn't leave a number from 0 to 12 is refused.
- Clear asks first, with the focus on "Keep my marks". "Clear it" is one step for Undo, and pencilled numbers stay. Any other way out leaves the marks, Undo, Redo and a hint alone.
- That question goes, and nothing is cleared, if the village changes or another tab changes the marks. A tab that slept through the change shows the new marks in place of clearing them.
- Marks are saved in the browser, and shared between its tabs. A change from another tab ends Undo in this one, even if it's only a pencilled number.

### Clues

- A clue is ticked once your marks fit it, and turns red once they break it. A number also says how many of its voters are found. **Each of those holds however your ballots are finished, in every order of losers that your names leave open.**
- A rumor or a number is judged as soon as the marks settle it. The line under the sheet judges whether your ballots put the losers out as they're named, with no ties. It may turn red later, once a loser can't have fewer votes than some one rival.
- **Once all is filled in, every clue either fits or is broken, and a wrong answer breaks at least one,** which may be the order of the losers.

### Notes

- There's one note at a time, so a number, a voter and a hint each put the others away. A note is read out as it appears.
- Pressing a number says yes, no or maybe for each voter.
- Pressing a voter lights their row. **Their note lists, for each round, just those whose pile the ballot could be in, in the order Baker, Squire, Vicar, Goat.** It goes by their row's marks and every order of losers that's open. Gossip, totals and the other ballots don't narrow it.
- **A box of the sheet then says yes just when the ballot must count toward it, and no just when it can't. However the marks are finished, the ballot's pile is in the list, and its box isn't a no.** A no is dimmed, and the rest say "maybe". Eaten boxes take part, and head-to-heads don't. Numbers, stamps, ticks and "found" stay readable.
- The note names candidates and the boxes are rows, so at Ravenous one may be sure while the other isn't. With the Squire first and no names marked, the note says "Round 1: the Squire", and all three losers' boxes say "maybe".
- Both keep up with your marks, until you press that voter again, close the note, press Escape or leave the village. Following isn't saved.

### Hints

- Hint first says where to look, then explains the step, and then offers to mark it. There's always another until the ballots and names are right, so you never have to guess.
- **A wrong row is blamed first, and then wrong names. Nothing that's right is blamed, and only true marks are advised.**
- **Advice is new, and needs no peek at the answer. It follows from your marks, the gossip about single voters, and at most one other clue,** which may be worked out from the sheet. **It takes no name for granted that your marks leave open.**
- A hint rests only on the name marks that it can't do without, and starts by saying what those show. One about the names crosses out one face at a time.
- An explanation gives the true voters and numbers, and says and rings every mark, in the grid's order. Voters with just the same marks share a sentence, and **that grouping leaves no mark out and gives none to the wrong voter.**
- **"Mark it for me" makes all of the hint's marks and no others. "Rub it out" leaves no wrong mark in what was blamed and adds none, and for the names it touches no ballot. Neither rubs out a true mark, even after a slip.**
- A hint stays up while you work through it, even if a number turns red. Its words don't change, but a face loses its ring once it's placed or ruled out.
- Explained or not, a hint goes once it stops applying. **That happens when you reopen a ballot or an order of losers that it took to be ruled out, or when what it blamed is right.** It also happens when its marks are all made, or, if it uses a clue, when a row that it rests on comes to deny that voter's own gossip. Undo, Redo, Clear and a change from another tab always put it away.

### The count

- **There's nothing to count while a ballot or a name is in doubt,** and the page says what's missing. Any full grid can be counted, so a wrong one may tie or elect the Baker. A count that's up is always of the grid's own marks, so it ends if another tab changes them.
- **In each round, a ballot counts for exactly one survivor, who's its highest choice that's still in. The piles add up, and a ballot only moves when its candidate drops out.**
- **Whoever drops out has strictly the fewest votes. The count stops early if two share the fewest, and only then.** So it runs three rounds even if someone has a majority sooner, and a 6–6 final is a tie.
- **The count that you watch keeps those rules. Its rounds come in order, and the winner has more than half of the last round's votes.** The totals that it shows and announces are only tested.
- **The goat takes office for the right ballots and names, and for no others, and only after winning the count.** Any other count ends in an objection. At Ravenous that speaks of your own names, and says how many clues your marks break.
- **Each card has a place of its own in the right pile, and every pile fits the room that it's given. On a phone, a pile is only made smaller if it wouldn't fit.**

### Links

- The address names the village. **A village's own level and number always name it.**
- Each level reopens at the village that was last seen, however it was reached. So a friend's link moves your place in a level, but loses no marks.
- A link may leave a part out, with no notice. With only a level, it opens that level's last village, or its No. 1. With only a number, it opens that number at the level that was last seen, and with neither, the village that was last seen. Other parts of an address are ignored.
- A link is mangled if its level or number can't be read, or is there but empty. It opens the village that was last seen, or Easy No. 1 if there's none, and moves no level's place.
- A notice then shows and is read out, such as "That link doesn't name a village, so this is Easy No. 50." It stays until it's dismissed or the village changes, so that it isn't missed in a tab that was opened for later.

### Phones, keys and other ways to read the page

- A note takes a third of the height at most, whichever way a phone is held. Its words scroll by touch or keyboard, and its buttons stay in sight. On a phone, an explained hint scrolls its first row, or its name, into sight above it.
- In a 375 px window, a note fits, the four levels are on one line, and Hint is on the first row of tools, even on a touch screen.
- On a phone, the numbers can be brought up over the grid, with a followed voter's labels. At Ravenous the names can be marked there, with a switch between Place and Cross out. The line that says what the count is missing shows on a phone only at Ravenous.
- The count can be read in a 375×667 window. While no pile has more than seven cards, names are 11 px or more, faces are at least 14 px across, and the cards, totals, announcement and buttons are all in sight. A taller pile may be smaller. At 1280×720, every card is in sight even in a landslide.
- The shortcuts work anywhere outside a field or a dialog. Tab stops at each number and each voter, where the keys that mark a ballot do nothing.
- A screen reader is told how many of a number's voters are found, and "Fits" or "Broken" if it's ticked or red, whether it's printed or pencilled. Nothing more is promised.
- In high contrast, light or dark, a pressed voter or number has the theme's highlight, and its words have a contrast of at least 4.5 to 1.

## Limits that you may meet

- A browser that's killed may lose the last minute's marks.
- The browser's storage holds only about 5 MB. If it's full the page says so, and unsaved marks go when you leave the village. That warning may cover the tools until it's dismissed.
- A mangled link's notice may cover a note, or some tools on a phone on its side.
- Tab may stop on a number that the tools hide, and after "Tell me more" it's a long way back to the note.
- The rules for 375 px are for the browser's usual size of text.
- In a window as short as a phone on its side, the count has to be scrolled.

## The code

site/src/rules has no state or views, and holds most of the claims. Read it in this order.

| Files | What they have |
|-|-|
| `ballot`, `village`, `runoff`, `fate` | The election |
| `clue`, `sheet`, `evidence` | What the player is told |
| `options`, `solver` | What follows from that |
| `puzzle`, `level`, `rumors`, `setter` | Checking a puzzle, and making one |
| `marking`, `names`, `marks` | How any mark behaves, a mark on a name, and the grid |
| `advice`, `deduction`, `hint` | Finding a step, and choosing a hint |
| `hint_marking`, `hint_expiry` | Following a hint, and when it goes |
| `trail`, `replay`, `piles` | A followed ballot, and the count that's watched |

In site/src, `game` holds one village's state, `note` has the rules of the one note, `progress` is what's saved, `villages` reads links, and `keys` has the keyboard. `words`, `hint_words` and `commentary` have the English, art/ has the drawings, and the rest are views. Every scroll margin is worked out at the top of `dock.css`.

A .tests file is named for its module or its subject, such as `saving`, `two_tabs` or `links`. The page tests share `playing` and `measuring`, and the rules' tests share `samples` and `solving`. The plain models, such as `clerk.tests` and the search in `ravenous.tests`, are kept apart from the code that they check.

Saved marks and links name a puzzle only by its level and number, so a change to the setter changes what they mean. The pins in `setter.tests` warn of that.

The page uses Stet's look, icons, dialogs, tabs, toasts, tooltips, shortcuts and undo, and its data table for the tally sheet. It leaves two parts that might have fitted.

- The ballot grid isn't an extra/data_table, since it's split into lanes that have gossip of their own, each cell holds four buttons, and nothing is sorted or edited as text.
- Ballots aren't ranked with extra/sortable, since a sorted list always gives a whole order, and solving needs to say "not last" or "don't know yet".
