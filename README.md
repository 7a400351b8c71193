# Every Third Suitcase

A word puzzle on a baggage carousel. It's late, and a few tired travelers are watching a belt of thirteen suitcases. Each starts at their own mark, notices every second, third or fourth bag, and is waiting for a word on some subject. Letter the suitcases so that every reading works at once, then run the belt and watch them go home.

A night has six flights, which grow from three travelers to seven, and there are 365 nights. A flight is the same for everyone, so you can share its address. Your letters are saved in the browser. You can also make a flight of your own, and send it as a link.

The page is written in Stet, whose pages are experimental. It has been tried only in Chromium. These commands need Node 22.15 or later, and some tests need Chromium.

    stet run --watch    # serves it at http://127.0.0.1:8080
    stet prove          # proves the claims
    stet test           # runs the tests
    stet release        # writes the site to site/dist

## How to play

- Pick a traveler or a suitcase, and type. Type the whole word, straight over the letters that are already there. On a printed letter, the same key moves past it, and any other goes on the word's next suitcase that isn't printed. The arrows move about, and Enter goes to the next unfinished word. A phone gets a keypad, and at 390 by 700 it shows the belt, the announcement, Hint, Run and the current traveler without scrolling.
- A flight or charter that's opened by a button, or played again, shows from the top of the page. A move, or catching up with another tab, doesn't jump there. A cleared flight that's opened by its address scrolls as far as Next flight.
- The cursor starts on the first traveler who doesn't read a word, or on the first of all if everyone does. It does so after a reload, when a different flight or charter opens, and when a tab catches up with another, in the draft too.
- Yellow letters are printed, and can't be changed. **Hint** prints one more, and can't be undone. Undo and Redo pass over any step that a hint has left with nothing to change, and are off when only those remain.
- After a click or tap on any control, in play or in the draft, Enter does what it does after typing. On a cleared flight, that's to press Next flight or its like. Enter also presses a control that you've reached by Tab, or that has the focus in a dialog or gets it back from one.
- Each traveler shows how many words still fit. **Peek** lists them, and a click writes one.
- The cross beside a word in Peek **crosses it off** for that traveler. Their count leaves it out, and it stays under "Crossed off", whatever letters or hints follow, until a click there brings it back. Neither is a step for Undo, and neither can be done while the belt runs. By keyboard, the focus stays in the list, and whatever gets it there comes into view.
- Crosses are scratch work, and aren't saved. They go on a reload, on leaving the flight, even for the draft, and on Play it again. Undo, Redo, Clear and catching up with another tab leave them alone.
- **A cross never makes anyone stuck.** Someone whose fitting words are all crossed off shows "0 words fit" and goes on waiting. If you type a crossed-off word, they still read it and can go home.
- You can **run the belt** at any time. Whoever reads a word goes home, but comes back if you spoil it. Those at home sit a run out: they light nothing, ring no note and aren't named. A flight is cleared once everyone is home.
- Tabs on the same flight share one game. If a tab is behind when you make a move, it drops that move and catches up.
- If storage is full, the page says so and you can play on. Once there's room, your next move saves every game that the tab couldn't, and keeps what other tabs have saved. If one of them has saved the same flight meanwhile, its game wins and this tab catches up.
- Something that changes no letter or hint, and sends nobody home, isn't a move. It saves nothing, not even what the tab couldn't save before, so it costs another tab nothing and doesn't make its flight the latest. The same goes for whatever leaves the draft as it was. A tab that's behind still catches up at it.
- If one flight's saved game is damaged, only that flight starts afresh. The other games stay, and so do the marks for cleared flights. The next move keeps the old text as `progress.replaced`. If nothing in the save can be read, as when it isn't JSON, every flight starts afresh, and the old text is kept as `progress.unread`.

A word counts if it's on its subject's built-in list. The lists were written by hand, so some real words are missing from them. Words can be added, but the puzzles are frozen to the original lists. So a few flights have a second solution, and any solution clears a flight. Hints always come from the belt that the flight was built from, and Hint is off while every reading works.

## Making a flight

**Make a flight** opens your one draft, which outlasts leaving and reloading. A flight that you make is a charter.

- Add, change or remove up to seven travelers, on different marks. Changing or removing one leaves the letters alone. They're listed by their marks, and take their names from them.
- Typing, counts, being stuck and Peek work as in play, but there's no Hint, no run and no crossing off. A suitcase that nobody reads can be picked, lettered and erased too.
- **Print** marks or unmarks the suitcase at the cursor, if it has a letter. Here a key or a Peek word goes straight over a printed letter, and the suitcase stays printed. Erasing it unmarks it.
- **Find a word** lists each word on a subject that a new traveler could read from a free mark without changing a letter. While any suitcase has no reader, the route has to reach one. A word is shown once, at the placing that shares the most letters with the belt, then the lowest mark, then the smallest interval. Those that share most come first, and then it's alphabetical. A click adds the traveler and writes the word, as one step. With seven travelers there's none.
- **Start afresh** empties the draft. Undo and Redo cover that, and every other change.

The page shows the first of these checks that fails, or else the link and a button that copies it. Added words count throughout.

1. There are at least three travelers.
2. Every suitcase has a reader.
3. Everyone reads a word.
4. Nobody's word is wholly printed.
5. The printed letters leave exactly one solution.

A link opens as an unplayed flight called Charter, even for its maker, with hints from the maker's belt. Each charter has its own saved game. Those and the draft follow the rules above for tabs, damage and full storage. Clearing a charter marks no nightly flight, and the bare address still opens the latest nightly one.

A link that's cut short, malformed, outside the limits or fails checks 1 to 4 says "This link is damaged.", and saves nothing. Check 5 isn't applied to links, so adding a word never breaks one.

### The link

It's this site's address, then `/?c=`, and then a row of numbers that have two digits each.

1. The number of travelers, from 03 to 07.
2. A number for each suitcase, from 1 to 13. Take its letter, with A as 0 and Z as 25, add the suitcase's number, and keep the remainder after dividing by 26. Add 50 if it's printed.
3. Three numbers for each traveler, in rising order of their marks: the mark, from 01 to 13; the interval's digit and then the length's; and the subject.

The subjects are 00 animal, 01 bird, 02 part of the body, 03 clothing, 04 color, 05 country, 06 drink, 07 sport or game, 08 instrument, 09 job, 10 tree or flower, 11 fruit or vegetable, 12 sea creature, 13 tool, 14 vehicle and 15 weather. Any other code is malformed.

So PENGUIN, ASPEN, PANDA and SUN on `PNIEDNNAPGSAU`, with suitcases 1 and 9 printed, give this, without the spaces:

    /?c=04 66151108081920087416031207 013701 083510 093500 112315

That hides the answer from a glance, but not from someone who works it out.

## Limits

- **Typing the whole word is the way to type.** Just the missing letters may land in the wrong places, so MN on `YE·E·` gives `YEMN·`. Leaving out one printed letter also skips any that come straight after it, so REEZE on `BRE··E` gives `BREREE`. And a key that matches the printed letter at the cursor is taken to be that letter, so BREZ gives `BREZ·E`.
- **A save is believed about who has been through a run,** as long as they read a word.
- **A killed browser may lose its last minute,** and two tabs that save in the same instant may lose a move.
- **A tab that was opened before charters existed can't save once a newer tab has saved anything.** It says so and drops nothing of theirs, but its own moves from then on are lost when it's reloaded or closed.
- **A rollback to before charters drops them and the draft at its first save.** The old text is kept as `progress.replaced`. This limit and the one above were checked by hand, with that build in Chromium.

## The rules that it keeps

### Proved

These hold for every belt and every traveler, whatever the lists hold. They're about the rules behind the page. That the page shows them, that each control makes the right move for the right traveler, and that a save reaches the browser's storage and comes back, are only tested. No proof says anything about a call that panics or never ends.

Here the *working belt* is the one that a flight was built from. The *original words* are those that the nightly flights are built and judged by, and travelers accept *added words* too.

**Reading and Peek**

- **A traveler reads exactly the places reached by counting their interval round the loop,** from their mark, and never reads one twice. On the running belt they notice the same letters, and a run is long enough for everyone to finish.
- **A traveler is stuck exactly when no word on their list fits the letters placed.** So nobody is called stuck who could be satisfied just by filling in blanks.
- A traveler's count is the number of words on their list that fit and aren't crossed off.
- Peek puts each listed word of the right length in just one group: it's crossed off, or else it fits, it clashes only with the player's letters, or a printed letter rules it out. The working belt's word is never ruled out, though it can be crossed off.
- Crossing a word off or bringing it back changes that one cross, and doesn't reletter the belt or save the game. A cross changes no other traveler's count or Peek. Once every cross is taken back, it's as if there had been none.

**Playing**

- A nightly flight has exactly one solution by the original words, and travelers accept all of those words. Added words can give it more.
- After a run, exactly those who read a word are at home. Anyone who's at home already sits the run out. Typing and hints send nobody home, and bring back just those whose word they spoil.
- A flight is cleared exactly when everyone is home, and nobody starts there. So it takes a run, with every reading working at once.
- Printed letters and hints match the working belt, and no move changes or removes one until the flight is played again. A hint prints one suitcase and leaves the others alone. Typing and running print nothing.
- A hint goes to a suitcase that's blank or differs from the working belt, and one is found whenever there is one. So it may replace a letter that's right in another solution.
- No mistake or hint makes a game impossible to finish.
- Typing on a suitcase that isn't printed, or typing its printed letter, puts the letter there and changes no other. The cursor then moves to the word's next letter, if there is one. Backspace erases nothing but the suitcase where the cursor ends up.
- The cursor's starting place is the first letter of the first traveler who doesn't read a word, or of the first of all if everyone does. When it goes there is only tested.
- In play, Undo and Redo never stop at a step that would leave the belt as it is. That they stop at the right one is only tested.

**Saving**

- A game resumes from its save with the same letters, hints and people at home, as long as its puzzle is the same. No two nightly flights share a place in the save.
- The page asks to save a game or the draft only if it differs from an earlier one that the page names. That this is the one on the screen, and that every real change is saved, are only tested.
- Saving a game changes no other game, and not the draft. Saving a charter's game also leaves alone which nightly flights are cleared, and which is the latest. That saving a nightly game keeps the other flights marked as cleared is only tested.
- A tab that couldn't save takes any game or draft that another tab has saved since, in place of its own, so it can lose letters and hints there. It keeps the rest of its work, and every cleared flight stays marked. Noticing the failure and saving again are only tested.

**Making a flight**

- A draft has at most seven travelers, on different marks and listed by their marks. A new one is refused only if there are seven or the mark is taken. Adding, changing or removing one leaves the letters and printing alone.
- Only a lettered suitcase can be printed. It stays printed when its letter is changed, but not when it's erased.
- Find a word lists a word exactly when a new traveler could read it from a free mark without changing a letter. While any suitcase has no reader, the route has to reach one. The placing that's shown meets those rules, and choosing it changes no letter that's there. It's only tested that the placing is the best one, that choosing it adds the traveler and the word, and that the list is in order with no word twice.
- **A draft passes exactly when all five checks hold,** with added words counted. When the fifth says that someone could read a different word, another solution really does give them that word. Which failure is shown first, and which travelers or suitcases the other checks name, are only tested.
- **The link for a draft that passes opens exactly its travelers, printed letters and belt.** Its code has only digits, and doesn't open if it's cut short. A well-formed code opens exactly when it passes checks 1 to 4. That codes have the form given above, and that other malformed ones are refused, are only tested.

### Checked by the compiler

- Building a nightly flight never asks for the list that has the added words.
- Apart from resuming a save, only a run sends people home, only the row of controls with Hint prints a letter in play, and only the panel with Play it again starts a game afresh.
- Only a move in play or Play it again asks to save a game, and only a change to the draft asks to save that. Nothing else is stored but the sound's setting. After storage has been full, any of them also saves whatever else the tab couldn't.

### Checked each time that a puzzle is built

**Every puzzle has a complete working belt behind it,** whatever address opened it. Its printed letters come from that belt, and each suitcase has a reader. A nightly flight's belt has only original words, and a charter's may have added ones. It's proved that no puzzle can be made without passing this check, and that the check refuses no sound one. That every nightly flight passes it, and so opens without a panic, is only tested.

### Only tested

- All 2,190 flights can be built, and each is still the puzzle that it was. A brute-force search, which shares only the lists with the solver, also finds just the one solution of each by the original words.
- The solver doesn't turn down a puzzle that has one solution, given the patience. It's compared with that search for two to seven travelers.
- The lists are read correctly, and hold words of three to seven letters. Nothing checks that a word belongs to its subject.
- The page shows what the rules say: the letters, the routes, the counts, Peek's groups, who's stuck, and who lights up, leaves and is named in a run. Each control makes the right move, and whole flights are played at random in two tabs beside a plain model.
- Leaving out printed letters, which letter Backspace picks, the cursor's other moves, Undo and Redo, that a hint prefers the suitcase at the cursor, addresses and a phone's width.
- Crossing off on the page: the alphabetical order, when crosses go and when they stay, that they leave Undo and the stored text alone and make nobody stuck, and that a run or a draft allows none. It's tried at random beside a plain model, while two tabs change the belt.
- What Enter does after a click on each control that Tab can find, and after a tap, Tab or a dialog. Where the focus goes in Peek, and that it's in view there. The keypad hides nothing that Tab reaches, and a cleared flight keeps the focus on Next flight.
- A save reaches the browser's storage and comes back, and one that's already there still opens. No move erases another tab's save, even before this tab has heard of it, and what changes nothing leaves the stored text and other tabs alone. A tab saves again after storage was full, which is tried at random in two tabs beside a plain model.
- Whatever JSON takes the place of any part of one flight's save, the other flights keep their games and marks. That goes for a charter's too, and a damaged draft costs no flight its game.
- Making a flight on the page: its forms, typing, printing, Undo and Redo, the checks' wording, and that the link and the address carry the code. Find a word and the fifth check are also compared with brute force. Charters and the draft are tried in two tabs and with storage full, and a damaged link saves nothing.
- When the cursor goes to its starting place, and what a phone of 390 by 700 shows, whichever button opens a flight. Each dialog opens there with a button in view that closes it. A flight is made there by taps, except that the test picks from the browser's own drop-down lists directly.

Speed was measured by hand, in Chromium on a server. On the hardest drafts that a search could find, the fifth check adds about 20 ms to the key that finishes the belt. It doesn't run until the first four hold.

Whose notes ring is tested, and that a run finishes with the sound on, but not how they sound.

## The code

| In site/src | What it has |
|-|-|
| rules/ | The rules and their claims, with no vars or views. Start with travelers.stet, puzzle.stet and game.stet |
| rules/builder.stet | Letters a whole belt a word at a time, and then picks letters to print that leave one solution |
| rules/scene.stet, cursor.stet | What a game and a draft have in common: Peek and typing |
| rules/crosses.stet | The words that are crossed off, which are no part of a game or its save |
| rules/draft.stet, finder.stet, checks.stet, charter.stet | The draft, Find a word, the five checks and the link's code |
| rules/proofs/ | Why the two searches overlook no solution, and why a code reads back |
| rules/words/ | The original lists, which are frozen. Puzzles are built from each file's first paragraph, and the second is accepted too |
| rules/progress.stet | Reads a damaged save, and joins an unsaved one with other tabs' |
| play.stet | The game on the screen, and what the player can do to it |
| making.stet | The draft, and what its maker can do to it |
| address.stet, hall.stet | Which screen the address asks for, and so which belt the keys and views get |
| keys.stet, progress.stet, sound.stet | The keyboard and its focus, saving and the notes of a run |
| views/ | The HTML and SVG, each file with its own styles |

**To add a word,** put it in its subject's row of the table `added_to`, in rules/subjects.stet, with a new row if there's none. It needs three to seven letters from A to Z, and a bird or a sea creature then counts as an animal too. That can't change a flight's travelers, printed letters or hints. Run `stet test`, where a test of a count or of Peek may need the new word. Don't take a word away or reorder the subjects, since that would break charters' links.

**Don't edit the files in rules/words/.** A flight's puzzle is built from its number each time that it's opened. So changing an original list or the builder can change the puzzles under saved letters and shared links. Even a rarer word can, by giving a puzzle a second solution. So rules/fingerprints.txt pins all 2,190 flights, with a line for each night. If a change moves one, the test prints that night's new line. Take the change back, or put that line in the file if it's worth spoiling those saves and links. `stet test --scripts` also runs that test as the page's JavaScript.

The page uses Stet's look, icons, dialog, tooltips, shortcuts and extra/undo. It leaves out these parts:

- **tabs,** for the flights, since they'd take the arrow keys that move along a word.
- **combobox,** for the word list, since the belt filters that list and there's no field to type in. A traveler's subject and route are short fixed lists, so they're plain selects, which a phone does well.
- **toasts,** since news belongs with the traveler that it's about, in the announcement line, and a toast would cover a phone's keypad.
- **extra/data_table,** for the travelers, who are a few controls in a fixed order, with nothing to sort or filter.
