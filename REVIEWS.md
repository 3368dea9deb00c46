# Reviews

## 2027-01-09, at 5cdb56a

Two small bugs, both in a hint that's up while the player slips. No wrong answer, lost mark or panic was seen, and nothing wrong in following a voter.

### What was tried

All of it was on the released site, in Chromium, with no real phone or screen reader.

- **320 villages,** 80 at each level, with Nos. 1 and 999,999 among them. A separate search read the clues from the page's English, and found just one answer to each. The slowest opened in 1.2 seconds.
- **120 random steps in each:** marks, names, pencilled numbers, Undo, Redo, hints, and pressing voters and numbers. After every step, the rumors' and numbers' ticks, "found", a voter's note and the boxes matched a separate model.
- **Hints then finished each village,** with true marks made by hand in between. That was 8,454 hints, and their words and rings agreed and gave only true ballot marks.
- **80 counts of random grids,** which had a tie in each round and each of the four winners.
- **By mouse, touch and keys:** double presses, Caps Lock, shortcuts after the focus is lost, two tabs, Back during a count, mangled links, full storage, a save that's cut short, dark mode, and windows from 320 to 1280 px wide.

### Bugs

**1. A hint stays up after the marks break the gossip that it quotes.**

- Input: in a blank Easy No. 1, follow nine hints by "Mark it for me", and have the tenth explained. It begins "Ada peeked, and copied Bert's ballot exactly." Bert has the Vicar first. Place the Baker first for Ada.
- Right answer: the hint goes. README.md says that it's put away "if your marks come to deny gossip that it quotes".
- What it did: that rumor turns red, and the hint stays, still quoting it and saying "Use the marks and the gossip in both rows." Its advice is still true, and "Mark it for me" mends the row.

**2. A face that a hint says to place keeps its ring when it's ruled out.**

- Input: in a blank Easy No. 1, press Hint and "Tell me more". Right-click Bert's ringed Vicar, under First.
- Right answer: that ring goes. README.md says that "a face loses its ring once it's placed or ruled out, even by a slip".
- What it did: the face is struck through and keeps a solid ring, now gray. It isn't faded as other ruled-out faces are.

### For the owner to decide

- **Should a number that's pencilled in another tab end Undo in this one?** Open Easy No. 1 in two tabs. Mark and clear the grid in one, and pencil a 3 in the other. Undo is now disabled in the first, so the cleared marks can't be brought back, though the other tab changed no mark.
- **Should a mangled link say so?** `/?level=easy&village=5.`, with a sentence's full stop, opens whichever number was last seen, and `/?level=Ravenous&village=3` opens No. 3 of whichever level was. The address is rewritten with no warning, so two friends may think that they have the same puzzle.
- **Does "a third of the height" hold for a phone on its side?** At 740×360, the sixteenth hint of Stubborn No. 52 takes 148 px, which is 41%. With the tools, that leaves one whole row in sight. It holds at 375×667 and 667×375.
- **Should the warning about full storage cover the tools?** At 375×667 it lies over their row until it's dismissed, and it comes back in each village.

## 2027-01-09, a second look, at 2e405cc

Two more small bugs, both in how the page is drawn, and a second way into the first review's bug 1. No wrong answer, lost mark or panic was seen. The code hasn't changed since that review, so its bugs and questions stand.

### What was tried

The page was the released site, in Chromium. Phones and high contrast were emulated.

- **70,000 Ravenous villages that README.md doesn't vouch for,** Nos. 30,001 to 65,000 and 965,000 to 999,999, in a native build. Each was made and finished by hints, with every explanation put into words. Nos. 65,001 to 964,999 weren't swept.
- **The reasons that hints give,** in 240 villages, 60 at each level, starting from random marks and with 1,561 slips under a hint. A separate model read 7,635 hints in English. Each blamed what was wrong, or its conclusion followed from the names, clue and voters that it gave. Following one never cost a true mark, and "Rub it out" never added one. The page's gossip was the native build's, and Undo retraced each solved village to a blank grid.
- **Old saves.** 72 villages were marked and pencilled in builds of 5cda3c0, 55477e1 and dcfbfa2. Today's page showed the same clues, marks and numbers.
- **Other situations:** storage that's blocked, a frozen tab, Back to a cached page that another tab has changed, shortcuts under each dialog, 44 counts at 375×667, whether a hint scrolls its first ring into sight in six windows, windows up to 2560 px wide, larger text, and high contrast.

### Bugs

**1. On a phone on its side, a long hint can hide the whole grid.** The first review asked about a milder case.

- Input: on a 740×360 touch screen, in a blank Ravenous No. 997785, follow sixteen hints by "Mark it for me", and have the seventeenth explained.
- Right answer: the note is 120 px high at most, and its words scroll. README.md says that "on a phone the note takes a third of the height at most".
- What it did: the note takes 226 px, and with the tools 337 of the 360. No whole face fits in what's left, so the rings can't be read beside the words. It takes 48% at 844×390, and 39% at 932×430. That's the longest hint of the 70,000 villages, but at 740×360 six of Ravenous Nos. 1 to 40 have one that's over a third.

**2. In high contrast, a pressed voter's name vanishes, and a pressed number nearly does.**

- Input: turn on forced colors, as a Windows contrast theme does, or emulate `forced-colors: active`. In Easy No. 1, press Ada, and then the Baker's 4 in round 1.
- Right answer: "Ada" and "4" can still be read, as they can before they're pressed. The note doesn't repeat the number.
- What it did: "Ada" is white on white, or black on black in a dark theme. The 4 is white on pale yellow, or black on dark olive.

**3. A hint also stays up when it's a name that breaks the gossip that it quotes.** This is the first review's bug 1, with no change to a ballot.

- Input: in a blank Ravenous No. 4, follow thirteen hints, and have the fourteenth explained. It begins "Ada's ballot counted for the Vicar in round 2." Place the Vicar as First out.
- Right answer: the hint goes. README.md says that it's put away "if your marks come to deny gossip that it quotes".
- What it did: that rumor turns red, and the hint stays. Its advice is still true.

### For the owner to decide

- **Should "Tell me more" keep the keyboard in the note?** Press it by Enter in Easy No. 1, and the focus goes to the top of the board. "Mark it for me" is then 31 presses of Tab away.
- **Should Tab bring a number out from under the tools?** At 375×667, in Ravenous No. 7, it stops on both numbers of the last head-to-head while the tools hide them.
- **Do the rules for 375 px hold with larger text?** With the browser's font at 20 px in place of 16, a touch screen scrolls 16 px sideways, and Hint drops to a second row.
- **Should a link with only a level reopen that level's last village?** Visit Tricky No. 7 and Easy No. 50, and `/?level=tricky` opens Tricky No. 50. README.md says that "each level reopens at the village that was last seen", though the page never makes such a link.
