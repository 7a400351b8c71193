# Every Third Suitcase

Every Third Suitcase is a word puzzle that runs in a web page. A few tired travelers watch a belt of thirteen suitcases. Each starts at their own mark, notices every second, third or fourth bag, and waits for a word on some subject. You letter the suitcases so that every reading works at once, and then run the belt to send them home.

There are 365 nights of six flights, which grow from three travelers to seven. A flight is the same for everyone, so you can share its address. You can also make a flight of your own, and send it as a link.

## Run it, and clear a first flight

You need Stet and Node 22.15 or later. Start the page from the project's top folder:

    stet run --watch

1. Open <http://127.0.0.1:8080/?night=1&flight=1>. Ada wants a weather word, and reads `BRE··E`.
2. Type `BREEZE`, straight over the yellow letters, and press Enter.
3. Type `YEMEN` for Bo, and press Enter.
4. Type `HELMET` for Cleo. The page says "Every reading works. Run the belt!"
5. Press Enter. After the run, it says "The 23:05 from Lisbon is cleared".

`stet prove` proves the claims, `stet test` runs the tests, and `stet release` writes the site to site/dist. Some tests need Chromium, which is the only browser that the page has been tried in. Stet's pages are experimental.

## The rules

### Playing

- **Words.** A word counts if it's on its subject's built-in list. The puzzles are frozen to the *original words*, and travelers also accept *added words*. So a few flights have a second solution, and any solution clears a flight.
- **Typing.** Pick a traveler or a suitcase, and type the whole word. Yellow letters are printed, and can't be changed. On one of those, the same key moves past it, and any other goes on the word's next suitcase that isn't printed. The arrows move about, and Enter goes to the next unfinished word or runs a finished belt.
- **Hints.** Hint prints one more letter of the *working belt*, which is the one that the flight was built from. It's off while every reading works, and can't be undone. Undo and Redo pass over any step that a hint has left with nothing to change, and are off when only those remain.
- **Runs.** You can run the belt at any time. Whoever reads a word goes home, but comes back if you spoil it. Those at home light nothing, ring no note and aren't named in a run. A flight is cleared once everyone is home.
- **Peek.** Each traveler shows how many words still fit. Peek lists them, and a click writes one.
- **Crossing off.** The cross beside a word in Peek takes it out of that traveler's count. It stays under "Crossed off" until a click there brings it back. Neither is a step for Undo, or can be done during a run. Crosses aren't saved, and go only on a reload, on leaving the flight, even for the draft, and on Play it again. They make nobody stuck: a traveler can wait with "0 words fit", and still reads a crossed-off word that you type.

### The cursor, the focus and the screen

- The cursor starts on the first traveler who doesn't read a word, or on the first of all if everyone does. It goes there after a reload, when a different flight or charter opens, and when a tab catches up with another, in the draft too.
- After a click or a tap on any control, Enter does what it does after typing. On a cleared flight, it presses Next flight or its like. Enter presses any other control only if that got the focus by Tab, in a dialog or back from one.
- Crossing off by keyboard keeps the focus in Peek, and whatever gets the focus there comes into view.
- A flight that's opened by a button, or played again, shows from the top of the page. A move or catching up doesn't jump there. A cleared flight that's opened by its address scrolls as far as Next flight.
- A phone gets a keypad. At 390 by 700, it shows the belt, the announcement, Hint, Run and the current traveler without scrolling.

### Saving and tabs

The browser keeps a game for each nightly flight and each charter, and one draft. These rules hold for all of them.

- **Each change is saved at once.** Something that changes no letter or hint and sends nobody home, or that leaves the draft as it was, isn't a change. It saves nothing at all, so it costs another tab nothing.
- **The bare address opens the nightly flight that was changed last.** A charter never takes its place, and clearing one marks no nightly flight.
- **Tabs share each game and the draft.** If a tab is behind when you make a move, it drops the move and catches up. It catches up even if the move would have changed nothing.
- **If storage is full,** the page says so and you can play on. Once there's room, your next change saves all that the tab couldn't, and keeps what other tabs have saved. If one of them has saved the same game or the draft meanwhile, that wins and this tab catches up.
- **If one game or the draft is damaged,** only that starts afresh, and cleared flights stay marked. The next change keeps the old text as `progress.replaced`. If nothing can be read, everything starts afresh, and the old text is kept as `progress.unread`.

### Making a flight

**Make a flight** opens your draft. A flight that you make is called a *charter*.

- You can add, change or remove up to seven travelers, on different marks. That leaves the letters alone. They're listed by their marks, and take their names from them.
- Typing, counts, being stuck and Peek work as in play, but there's no Hint, run or crossing off. A suitcase that nobody reads can be picked, lettered and erased too.
- **Print** marks or unmarks the suitcase at the cursor, if it has a letter. A key or a word from Peek goes over a printed letter here, and the suitcase stays printed. Erasing it unmarks it.
- **Find a word** lists each word on a subject that a new traveler could read from a free mark without changing a letter. While any suitcase has no reader, the route has to reach one. A word is shown once, at the placing that shares the most letters with the belt, then the lowest mark, then the smallest interval. Those that share most come first, and then it's alphabetical. A click adds the traveler and writes the word, as one step. With seven travelers it lists none.
- **Start afresh** empties the draft. Undo and Redo cover that, and every other change.

The page shows the first of these checks that fails, or else the link and a button that copies it. Added words count throughout.

1. There are at least three travelers.
2. Every suitcase has a reader.
3. Everyone reads a word.
4. Nobody's word is wholly printed.
5. The printed letters leave exactly one solution.

A link opens as an unplayed flight called Charter, even for its maker, whose belt is the working belt. A link that's cut short, malformed, outside the limits or fails checks 1 to 4 says "This link is damaged.", and saves nothing. Check 5 isn't applied to links, so adding a word never breaks one.

### The link

A link is this site's address, then `/?c=`, and then a row of numbers that have two digits each.

1. First comes the number of travelers, from 03 to 07.
2. Each suitcase, from 1 to 13, then has a number. Take its letter, with A as 0 and Z as 25, add the suitcase's number, and keep the remainder after dividing by 26. Add 50 if it's printed.
3. Each traveler, in rising order of their marks, then has three: the mark, from 01 to 13; the interval's digit and then the length's; and the subject.

The subjects are 00 animal, 01 bird, 02 part of the body, 03 clothing, 04 color, 05 country, 06 drink, 07 sport or game, 08 instrument, 09 job, 10 tree or flower, 11 fruit or vegetable, 12 sea creature, 13 tool, 14 vehicle and 15 weather. Any other code is malformed.

So PENGUIN, ASPEN, PANDA and SUN on `PNIEDNNAPGSAU`, with suitcases 1 and 9 printed, give this, without the spaces:

    /?c=04 66151108081920087416031207 013701 083510 093500 112315

That hides the answer from a glance, but not from someone who works it out.

## Limits

**Words**

- The lists were written by hand, and a missing word can get a whole answer refused.
- A hint can spoil a word of a second solution, as it turns CARP into WARP on night 1, flight 2.
- Leaving out printed letters may put the rest in the wrong places. MN on `YE·E·` gives `YEMN·`. On `BRE··E`, REEZE gives `BREREE`, and BREZ gives `BREZ·E`.

**Saves**

- On a phone, the notice of full storage covers most of the keypad. Once it's dismissed, nothing shows that moves go unsaved.
- A save that's cut short resets everything, with no message.
- A killed browser may lose its last minute, and two tabs that save in the same instant may lose a move.
- A save is believed about who has been through a run, as long as they read a word.
- A tab that was opened before charters existed can't save once a newer tab has. It says so and drops nothing of theirs, but loses its own later moves when it's reloaded or closed.
- A rollback to before charters drops them and the draft at its first save, and keeps the old text as `progress.replaced`.

**Drafts and links**

- Start afresh and then a reload lose the draft.
- The keyboard can't reach a suitcase that nobody reads.
- A link with one wrong digit may open another charter.

**Peek and screen readers**

- In Peek, quick taps in one spot are dropped, writing a word by keyboard can lose the focus, and the scroll carries over to the next traveler.
- A screen reader isn't told which letters are printed.

## What is proved

These hold for every belt and traveler, whatever the lists hold. They're about the rules behind the page, and say nothing of a call that panics or never ends.

**Reading and Peek**

- **A traveler reads exactly the places reached by counting their interval round the loop,** and none twice. On the running belt they notice the same letters, and a run is long enough for everyone to finish.
- **A traveler is stuck exactly when no word on their list fits the letters placed.** Their count is the number that fit and aren't crossed off.
- Peek puts each listed word of the right length in just one group: it's crossed off, it fits, it clashes only with the player's letters, or a printed letter rules it out. The working belt's word is never ruled out.
- Crossing off or bringing back changes that one cross, and doesn't reletter the belt or save the game. A cross affects no other traveler, and leaves no trace once it's taken back.

**Playing**

- A nightly flight has exactly one solution by the original words, and travelers accept all of those words.
- After a run, exactly those who read a word are at home, and anyone already there sits it out. Typing and hints send nobody home, and bring back just those whose word they spoil. A flight is cleared exactly when everyone is home, and nobody starts there.
- Printed letters match the working belt, and stay until the flight is played again. Only a hint prints one, and it leaves the other suitcases alone. It goes to a suitcase that's blank or differs from the working belt, and finds one whenever there is one.
- No mistake or hint makes a game impossible to finish.
- Typing on a suitcase that isn't printed, or typing its printed letter, puts the letter there, changes no other and moves to the word's next letter, if any. Backspace erases nothing but the suitcase where the cursor ends up.
- The cursor's starting place is the one given above.
- In play, Undo and Redo never stop at a step that would leave the belt as it is.

**Saving**

- A game resumes from its save with the same letters, hints and people at home, as long as its puzzle is the same. No two nightly flights share a place in the save.
- The save is written only for a move whose game or draft differs from an earlier one that the page names.
- Recording a game in the save changes no other game, and not the draft. Recording a charter's also leaves alone which nightly flights are cleared, and which is the latest.
- A tab that couldn't save takes any game or draft that another has saved since, in place of its own. It keeps the rest of its work, and every cleared flight stays marked.

**Making a flight**

- A draft has at most seven travelers, in the order of their marks, which all differ. A new one is refused only if there are seven or the mark is taken. Adding, changing or removing one leaves the letters and printing alone.
- Only a lettered suitcase can be printed. It stays printed when its letter is changed, but not when it's erased.
- Find a word lists exactly the words that its rule above allows, each at a placing that the rule allows. Choosing one changes no letter that's there.
- **A draft passes exactly when all five checks hold.** When the fifth says that someone could read a different word, another solution really does give them that word.
- **The link for a draft that passes opens exactly its travelers, printed letters and belt.** Its code has only digits, and doesn't open if it's cut short. A well-formed code opens exactly when it passes checks 1 to 4.

**Checked by the compiler**

- Building a nightly flight never asks for the list that has the added words.
- Apart from resuming a save, only a run sends people home, only the row of controls with Hint prints a letter in play, and only the panel with Play it again starts a game afresh.
- Only a move in play or Play it again asks to save a game, and only a move in the draft asks to save that. Nothing else is stored but the sound's setting.

**Checked each time that a puzzle is built**

**Every puzzle has a complete working belt behind it.** Its printed letters come from that belt, each suitcase has a reader, and a nightly flight's belt has only original words. It's proved that no puzzle can be made without passing this check, and that the check refuses no sound one.

## What is only tested

- **The page.** Tests check that it shows what the rules say, and that each control makes the right move for the right traveler. Whole flights and crossing off are also played at random in two tabs, beside a plain model. Addresses, the focus, scrolling, a phone's layout, when crosses go and when the cursor goes to its starting place are only tested too.
- **The flights.** All 2,190 build without a panic, and each is still the puzzle that it was. A brute-force search also finds just one solution of each by the original words, and checks that the solver turns down no fair puzzle, given the patience.
- **The lists.** They're read correctly, and hold words of three to seven letters. Nothing checks that a word belongs to its subject.
- **The finer points of a move.** These are leaving out printed letters, which letter Backspace picks, the cursor's other moves, where Undo and Redo stop, and that a hint prefers the suitcase at the cursor.
- **Storage and tabs.** Tests check that every real change reaches storage and comes back, that an older save opens, and that the earlier game which the page names is the one on the screen. They also check that cleared flights stay marked, that no move erases another tab's save, that a tab catches up, and that it saves again after storage was full. Whatever JSON replaces part of one game, the others are still read.
- **The finer points of a draft.** These are Find a word's best placing, its order and what choosing a word adds; which failed check is shown, and whom the first four name; and the link's exact form, with the refusal of other malformed codes. Find a word and the fifth check are also compared with brute force.

Whose notes ring is tested, but not how they sound. The test that makes a flight on a phone picks from the drop-down lists directly. The two limits about builds from before charters were checked by hand. So was speed: on the hardest drafts that a search could find, the fifth check adds about 20 ms to a key.

## The code

| In site/src | What it has |
|-|-|
| rules/ | The rules and their claims, with no vars or views. Start with travelers.stet, puzzle.stet and game.stet |
| rules/proofs/, rules/words/ | The longer proofs, and the original word lists |
| app.stet | The page, and the claims about who may save, print and send home |
| address.stet | Which screen is showing, and the ways to go to another |
| play.stet, making.stet | The game and the draft, with their moves |
| hall.stet | Whichever of those two is on the screen, for the keys and the views |
| progress.stet | Saving, for a game and the draft alike |
| crossing_off.stet, motion.stet, sound.stet | The crosses, the belt's turning and the notes of a run |
| keys.stet, focus.stet | The keyboard, and who has the focus |
| views/ | The HTML and SVG, each file with its own styles |

A test goes beside the file that it's about, or else in a file named for its subject, such as scrolling.tests or those in saving/. The steps that tests share are in helpers.tests.

**To add a word,** put it in its subject's row of the table `added_to`, in rules/subjects.stet, with a new row if there's none. It needs three to seven letters from A to Z, and a bird or a sea creature then counts as an animal too. That can't change a flight's travelers, printed letters or hints. Run `stet test`, where a test of a count or of Peek may need the new word. Don't take a word away or reorder the subjects, since that would break charters' links.

**Don't edit the files in rules/words/.** A flight's puzzle is built from its number each time that it's opened, out of each file's first paragraph. So changing the builder or a list, even by a rarer word in the second paragraph, can change the puzzles under saved letters and shared links. rules/fingerprints.txt pins every flight, and if a change moves one, the test prints that night's new line. Take the change back, or put that line in the file if it's worth spoiling those saves and links. `stet test --scripts` also runs that test as the page's JavaScript.

The page uses Stet's look, icons, dialog, tooltips, shortcuts and extra/undo. It leaves out these parts:

- **tabs** would take the arrow keys that move along a word.
- **combobox** needs a field to type in, but the belt filters the word list. A traveler's subject and route are short fixed lists, which a phone does well as plain selects.
- **toasts** would cover a phone's keypad, and news belongs in the announcement line.
- **extra/data_table** has nothing to sort or filter, since the travelers are a few controls in a fixed order.
