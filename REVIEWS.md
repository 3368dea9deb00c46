# Reviews

## 2027-01-09, at 5cdb56a

Two small bugs, both in a hint that's up while the player slips. No wrong answer, lost mark or panic was seen, and nothing wrong in following a voter.

### What was tried

All of it was on the released site, in Chromium, with no real phone or screen reader.

- **320 villages,** 80 at each level, with Nos. 1 and 999,999 among them. A separate search read the clues from the page's English, and found just one answer to each. The slowest opened in 1.2 seconds.
- **120 random steps in each:** marks, names, pencilled numbers, Undo, Redo, hints, and pressing voters and numbers. After every step, the rumors' and numbers' ticks, "found", a voter's note and the boxes matched a separate model.
- **Hints then finished each village,** with true marks made by hand in between. That was 8,454 hints, and their words and rings agreed and gave only true ballot marks.
- **80 counts of random grids,** which had a tie in each round and each of the four winners.
- **By mouse, touch and keys:** double presses, Caps Lock, shortcuts after the focus is lost, two tabs, Back during a count, mangled links, full storage, a save that's cut short, dark mode, and windows from 320 to 1280 px wide.

### Bugs

**1. A hint stays up after the marks break the gossip that it quotes.**

- Input: in a blank Easy No. 1, follow nine hints by "Mark it for me", and have the tenth explained. It begins "Ada peeked, and copied Bert's ballot exactly." Bert has the Vicar first. Place the Baker first for Ada.
- Right answer: the hint goes. README.md says that it's put away "if your marks come to deny gossip that it quotes".
- What it did: that rumor turns red, and the hint stays, still quoting it and saying "Use the marks and the gossip in both rows." Its advice is still true, and "Mark it for me" mends the row.

**2. A face that a hint says to place keeps its ring when it's ruled out.**

- Input: in a blank Easy No. 1, press Hint and "Tell me more". Right-click Bert's ringed Vicar, under First.
- Right answer: that ring goes. README.md says that "a face loses its ring once it's placed or ruled out, even by a slip".
- What it did: the face is struck through and keeps a solid ring, now gray. It isn't faded as other ruled-out faces are.

### For the owner to decide

- **Should a number that's pencilled in another tab end Undo in this one?** Open Easy No. 1 in two tabs. Mark and clear the grid in one, and pencil a 3 in the other. Undo is now disabled in the first, so the cleared marks can't be brought back, though the other tab changed no mark.
- **Should a mangled link say so?** `/?level=easy&village=5.`, with a sentence's full stop, opens whichever number was last seen, and `/?level=Ravenous&village=3` opens No. 3 of whichever level was. The address is rewritten with no warning, so two friends may think that they have the same puzzle.
- **Does "a third of the height" hold for a phone on its side?** At 740×360, the sixteenth hint of Stubborn No. 52 takes 148 px, which is 41%. With the tools, that leaves one whole row in sight. It holds at 375×667 and 667×375.
- **Should the warning about full storage cover the tools?** At 375×667 it lies over their row until it's dismissed, and it comes back in each village.
