# Reviews

## 2027-01-08, at 4e211ec

Two small bugs, both at the keyboard. I found none in SPEC.md's three rules, or in the ticket's three that must hold.

### What I tried

I drove the built page in Chromium by mouse, touch and keys, beside a model of my own that takes just the lists and the puzzles from the program.

- About 8,000 random steps on nightly flights and charters, on a desktop and a phone, comparing the belt, counts, Peek, crosses, hints, Undo and runs.
- About 1,300 steps on drafts, comparing Find a word, the five checks and the link. I played 46 of those links to the end.
- All 2,190 flights, by my own search. Each has one solution by the original words, and eight have more with the added ones.
- Two tabs, a move during the other's run, Back and Forward, double clicks, odd addresses, and storage that was really full, blocked, cut short or damaged. With every flight saved, a key takes about 35 ms.

I didn't try another browser, a real phone, a screen reader, a killed browser or a tab from before charters.

### Bugs

**1. On a screen with the keypad, the keyboard's focus in Peek goes out of sight, so Enter crosses off or writes a word that can't be seen.**

- Input: in a window of 900 by 700, open `/?night=1&flight=6`, pick Sami and open Peek. Tab to the last cross, which is ZEBU's, and press Enter. Press Tab, and Enter again to bring ZEBU back.
- Right answer: the focus passes to BASS's cross, and Peek scrolls to show it, as it does at 1280 by 900. The ticket says that a word can be crossed off by keyboard, and that whoever does so stays in the list. They have to see which word they're on.
- What it did: the focus is on BASS's cross, but Peek stops with that row hidden above its top edge, and CARP's row showing first. Another Enter crosses off BASS unseen, and the count drops to 75.
- It also happens whenever Shift+Tab has to scroll the list up. Going back from ZEBU, each of the 60 buttons from HAWK's cross to BASS is wholly hidden while it has the focus. That's 108 of the 152 at 390 by 700, and 104 on a touch screen of 1180 by 820. Tab from Peek's heading does it too, once the wheel has scrolled the list down.

**2. Leaving out a printed letter garbles the word, if the next one is printed too and is typed.**

- Input: with nothing saved, open `/?night=1&flight=1`, where Ada has `BRE···`. Leave out the B, and type REEZE. Or pick Bo, who has `YE···`, and type EMEN.
- Right answer: BREEZE, or YEMEN. README.md says "You may leave out a printed letter, unless the next one that you type is the same", and R isn't B. This isn't the case under Limits, where just the missing letters are typed.
- What it did: Ada reads BREREE and is stuck, and Bo reads YEEMN and is stuck. 966 flights start with such a pair of printed letters in some word. It may be the README that promises too much.

### For the owner to decide

Each of these is a known gap, or follows from what README.md says, but could hurt a player.

- **A hint can spoil a right word for good.** On night 1, flight 2, type CARP for Juno, which is part of a solution. Pick her again and take a hint. It prints W, and she's stuck on WARP. The other flights with a second solution are, by night and flight, 30/3, 71/2, 87/3, 98/3, 140/4, 159/3 and 323/4.
- **A key that changes nothing in one tab can erase another's unsaved game.** Open night 2, flight 3 in two tabs, with storage full. In the first, type SPINE for Lena and take a hint. Make room, and press Backspace on the untouched belt in the second. The first loses its letters and its hint, and Undo is off.
- **A save that's cut short resets every flight, with no message.** The old text is kept as `progress.unread`, but the page has no way to get it back.
- **Start afresh and then a reload loses the one draft.** It asks nothing first, and Undo doesn't outlast the reload.
- **Quick taps in one spot are dropped.** Six taps 0.3 s apart, on crosses that each move into the last one's place, crossed off three words. At 0.45 s all six counted.
- **A link with one wrong digit may open a different charter, and not say that it's damaged.** README.md's example with `0416` for `0466` opens with one printed letter in place of two.
- **Some real words leave a traveler stuck.** SHINS does for Lena on night 2, flight 3, though HANDS and KNEES are on her list.

## 2027-01-08, a second review, at 6a8937f

One small bug, on a phone. I found none in SPEC.md's three rules, and no panic. I didn't go back over the two bugs above.

### What I tried

I drove the built page in Chromium, and kept to what the first review doesn't mention.

- Clearing each flight of a night by touch, and going on to the next. Widths from 320 to 2,560, a phone held sideways, forced colors and the accessibility tree.
- All 2,190 flights on the page at 390 by 700. Each opens in under a second, its routes and counts match my own, and the keypad leaves Hint and Run clear for every traveler.
- A run as it's drawn. Each traveler lights just their own suitcases, in order, as those pass their mark, and each starts one note in the browser's audio.
- Keys inside dialogs, held keys, reduced motion, and Back to a page that the browser had kept alive, with and without unsaved letters.
- About 10,000 random clicks, taps, keys and history steps in two tabs, through flights, a charter, the draft and its dialogs, checking the belt against the save.
- Saves and open tabs from three older builds, a rollback, a killed browser, and a damaged save in full storage.

I didn't try another browser, a real phone or a real screen reader.

### Bugs

**1. On a phone, Next flight opens the flight with the belt scrolled out of sight.**

- Input: on a touch screen of 390 by 700, with nothing saved, open `/?night=1&flight=5`. Tap Hint until every reading works, then Run, and then Next flight. Don't scroll at any point.
- Right answer: flight 6 shows its whole belt, as it does when it's opened by its address. README.md says that at 390 by 700 the page "shows the belt, the announcement, Hint, Run and the current traveler without scrolling".
- What it did: flight 6 opens 302 pixels down the page, with the letters of nine suitcases, five of the seven travelers and the header above the top edge. Typing doesn't bring them back, so the player has to scroll up.
- It happens after every flight of the night. After flights 1 to 6, the next one opens with 0, 3, 5, 7, 9 and 7 suitcases' letters hidden, and never with the header. Play it again on flight 6 leaves the whole belt out of sight.

### For the owner to decide

- **Whole right answers are still refused, as CARP once was.** On night 29, flight 1, SCOOTER, THROAT and HOST all cross, but Femi, who wants a job, is stuck. So it goes with SUB as a vehicle on 45/5, PRAM on 55/1, COKE as a drink on 105/3 and NAILS as a part of the body on 129/2. By my own search, about 500 missing words, some of them plurals or slang, give 164 flights such an answer.
- **On a phone, the notice that storage is full covers 18 of the keypad's 28 keys,** until it's dismissed. Taps on A, N or Next do nothing, and a tap on M lands on Dismiss. After that, nothing shows that moves are still going unsaved, even on another flight.
- **Coming back to a flight puts the cursor on someone who's at home.** On night 1, flight 1, type BREEZE and run the belt. Go to flight 2 and back, and type YEMEN. Ada comes back, stuck on BREYEE. After a reload, the cursor would have been on Bo.
- **Enter types a letter after a click on the keypad.** At 900 by 700, click Y, E and M for Bo on that flight, and press Enter. He reads `YEMM·` and is stuck, and the cursor doesn't go on.
- **Writing a word by keyboard can throw the focus out of Peek.** On night 2, flight 3, Tab to SCALP for Lena and press Enter, and then do the same for SPINE. The next Tab goes to Previous night, and it takes 22 to get back to SCALP's cross. Crossing off keeps the focus in the list.
- **Peek keeps its scroll from one traveler to the next.** On night 1, flight 6, scroll Sami's list to its end and pick Rosa. Her list starts partway down, with "Fit the belt" and its first words out of sight.
- **The keyboard can't reach a draft's suitcase that nobody reads.** After its reader is removed, only a click, Undo or Start afresh gets rid of the letter, which Find a word has to fit meanwhile.
- **A screen reader isn't told which letters are printed, or where the cursor is in a word.** A printed letter and a typed one have the same kind of label, so "Yellow letters are printed" is no help.
- **A tab from before charters does less harm than README.md's Limits say, but a rollback does just that.** Once a newer tab had saved a charter and a draft, the old one dropped neither. It said that it couldn't save, and its own later words went unsaved. A rollback and one move did drop both, and going forward again showed an empty draft with no message.
