# Every Third Suitcase

A word puzzle on a baggage carousel. It's late, and a few tired travelers are watching a belt of thirteen suitcases. Each starts at their own mark, notices every second, third or fourth bag, and is waiting for a word on some subject. Letter the suitcases so that every reading works at once, then run the belt and watch them go home.

A night has six flights, which grow from three travelers to seven, and there are 365 nights. A flight is the same for everyone, so you can share its address. Your letters are saved in the browser.

The page is written in Stet, whose pages are experimental. It has been tried only in Chromium. These commands need Node 22.15 or later, and some tests need Chromium.

    stet run --watch    # serves it at http://127.0.0.1:8080
    stet prove          # proves the claims
    stet test           # runs the tests
    stet release        # writes the site to site/dist

## How to play

- Pick a traveler or a suitcase, and type. You can type a whole word or only its missing letters. The arrows move about, and Enter goes to the next unfinished word. A phone gets a keypad.
- Yellow letters are printed, and can't be changed. **Hint** prints one more, and can't be undone.
- Each traveler shows how many words still fit. **Peek** lists them, and a click writes one.
- You can **run the belt** at any time. Whoever reads a word goes home, but comes back if you spoil it. A flight is cleared once everyone is home.

A word counts if it's on its subject's built-in list. The lists were written by hand, so some real words are missing from them.

## The rules that it keeps

These are proved, for every belt and every traveler.

- **A traveler reads exactly the places reached by counting their interval round the loop,** from their mark, and never reads one twice. Counting the suitcases that pass on the running belt gives the same letters, and a run is long enough for everyone to finish.
- **Every puzzle has a complete working belt behind it.** Its printed letters come from that belt, and each suitcase has a reader. This holds because every puzzle is checked as it's built. That the builder always gets past the check is only tested.
- **A traveler is stuck exactly when no word on their list fits the letters placed.** So nobody is called stuck who could be satisfied just by filling in blanks.
- A run sends home exactly those who read a word, and nobody stays home once their word is spoiled. So a cleared flight has every reading working at once.
- Printed letters and hints match the working belt, and stay put. No mistake or hint makes a game impossible to finish.

These are only tested.

- All 2,190 flights can be built, and each has exactly one solution by the lists. The solver that says so is compared with a brute-force search, for pairs of travelers.
- The lists are read correctly, and hold words of three to seven letters. Nothing checks that a word belongs to its subject.
- The page shows what the rules say: the letters, the routes, the counts, who's stuck, and who leaves during a run.
- Typing, the cursor, Undo, which suitcase a hint picks, addresses, saving, several tabs and a phone's width.

The sound is tested only so far as a run finishes with it on.

## The code

| In site/src | What it has |
|-|-|
| rules/ | The rules and their claims, with no vars or views. Start with travelers.stet, puzzle.stet and game.stet |
| rules/builder.stet | Letters a whole belt a word at a time, and then picks letters to print that leave one solution |
| rules/words/ | The lists. Puzzles are built from each file's first paragraph, and the second is accepted too |
| play.stet | The game on the screen, and what the player can do to it |
| keys.stet, progress.stet, sound.stet | The keyboard, saving and the notes of a run |
| views/ | The HTML and SVG, each file with its own styles |

A flight's puzzle is built from its number each time that it's opened. So changing a list or the builder can change the puzzles under saved letters and shared links. Even a rarer word can, by giving a puzzle a second solution. So rules/fingerprints.txt pins all 2,190 flights, with a line for each night. If a change moves one, the test prints that night's new line. Take the change back, or put that line in the file if it's worth spoiling those saves and links.

The page uses Stet's look, icons, dialog, tooltips, shortcuts and extra/undo. It leaves out these parts:

- **tabs,** for the flights, since they'd take the arrow keys that move along a word.
- **combobox,** for the word list, since the belt filters that list and there's no field to type in.
- **toasts,** since news belongs with the traveler that it's about, in the announcement line, and a toast would cover a phone's keypad.
- **extra/data_table,** for the travelers, who are a few controls in a fixed order, with nothing to sort or filter.
