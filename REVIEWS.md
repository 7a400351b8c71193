# Reviews

## 2027-01-08, at 4e211ec

Two small bugs, both at the keyboard. I found none in SPEC.md's three rules, or in the ticket's three that must hold.

### What I tried

I drove the built page in Chromium by mouse, touch and keys, beside a model of my own that takes just the lists and the puzzles from the program.

- About 8,000 random steps on nightly flights and charters, on a desktop and a phone, comparing the belt, counts, Peek, crosses, hints, Undo and runs.
- About 1,300 steps on drafts, comparing Find a word, the five checks and the link. I played 46 of those links to the end.
- All 2,190 flights, by my own search. Each has one solution by the original words, and eight have more with the added ones.
- Two tabs, a move during the other's run, Back and Forward, double clicks, odd addresses, and storage that was really full, blocked, cut short or damaged. With every flight saved, a key takes about 35 ms.

I didn't try another browser, a real phone, a screen reader, a killed browser or a tab from before charters.

### Bugs

**1. On a screen with the keypad, the keyboard's focus in Peek goes out of sight, so Enter crosses off or writes a word that can't be seen.**

- Input: in a window of 900 by 700, open `/?night=1&flight=6`, pick Sami and open Peek. Tab to the last cross, which is ZEBU's, and press Enter. Press Tab, and Enter again to bring ZEBU back.
- Right answer: the focus passes to BASS's cross, and Peek scrolls to show it, as it does at 1280 by 900. The ticket says that a word can be crossed off by keyboard, and that whoever does so stays in the list. They have to see which word they're on.
- What it did: the focus is on BASS's cross, but Peek stops with that row hidden above its top edge, and CARP's row showing first. Another Enter crosses off BASS unseen, and the count drops to 75.
- It also happens whenever Shift+Tab has to scroll the list up. Going back from ZEBU, each of the 60 buttons from HAWK's cross to BASS is wholly hidden while it has the focus. That's 108 of the 152 at 390 by 700, and 104 on a touch screen of 1180 by 820. Tab from Peek's heading does it too, once the wheel has scrolled the list down.

**2. Leaving out a printed letter garbles the word, if the next one is printed too and is typed.**

- Input: with nothing saved, open `/?night=1&flight=1`, where Ada has `BRE···`. Leave out the B, and type REEZE. Or pick Bo, who has `YE···`, and type EMEN.
- Right answer: BREEZE, or YEMEN. README.md says "You may leave out a printed letter, unless the next one that you type is the same", and R isn't B. This isn't the case under Limits, where just the missing letters are typed.
- What it did: Ada reads BREREE and is stuck, and Bo reads YEEMN and is stuck. 966 flights start with such a pair of printed letters in some word. It may be the README that promises too much.

### For the owner to decide

Each of these is a known gap, or follows from what README.md says, but could hurt a player.

- **A hint can spoil a right word for good.** On night 1, flight 2, type CARP for Juno, which is part of a solution. Pick her again and take a hint. It prints W, and she's stuck on WARP. The other flights with a second solution are, by night and flight, 30/3, 71/2, 87/3, 98/3, 140/4, 159/3 and 323/4.
- **A key that changes nothing in one tab can erase another's unsaved game.** Open night 2, flight 3 in two tabs, with storage full. In the first, type SPINE for Lena and take a hint. Make room, and press Backspace on the untouched belt in the second. The first loses its letters and its hint, and Undo is off.
- **A save that's cut short resets every flight, with no message.** The old text is kept as `progress.unread`, but the page has no way to get it back.
- **Start afresh and then a reload loses the one draft.** It asks nothing first, and Undo doesn't outlast the reload.
- **Quick taps in one spot are dropped.** Six taps 0.3 s apart, on crosses that each move into the last one's place, crossed off three words. At 0.45 s all six counted.
- **A link with one wrong digit may open a different charter, and not say that it's damaged.** README.md's example with `0416` for `0466` opens with one printed letter in place of two.
- **Some real words leave a traveler stuck.** SHINS does for Lena on night 2, flight 3, though HANDS and KNEES are on her list.
