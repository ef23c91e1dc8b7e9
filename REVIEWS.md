# Reviews

## 2027-01-09, second review, at fd5fff3

**One bug, on a phone.** I found no wrong guess, score or celebration.

### The bug: a wish's Give button is too small for its label, and tapping the label's end presses Later

- **Input.** With a new Pip, on a touch screen 390 px wide, type "nom", press Feed, and then press "What do you want?". Tap the end of "kibble" in "Give the blue bowl of kibble".
- **The right answer.** The whole label can be read, and tapping it gives Pip the kibble, as happens at 600 px. Granting a wish is one of the spec's main moves, and no owner would want part of one button's label to press another.
- **What it did.** The label is 253 px wide, and its button is 174. "Give" is cut off by the edge of the panel, and "kibble" runs over the Later button. In dark mode the overflow is dark on dark, so it reads "the blue bowl of ki". The tap dropped the wish, with "Pip doesn't mind. It can wait." Tapping the green part does work.
- **How far it goes.** At 390 px, the label overflows for 17 of the 24 things, and its end presses Later for 8. At 320 px that's 24 and 18, and "Later" is itself cut off for 6. It also happens at 360 and 430 px. Those figures are for DejaVu Sans, which is wide. With the narrower Liberation Sans, it's still 8 and 6 at 390 px, and the kibble is among them.

### What I tried

All of it was on the built page, in Chromium, and where the first review hadn't looked.

- Wishes and gifts from 320 to 600 px wide, with each of the 24 things picked, in two fonts.
- Dark mode, forced colors, text at up to 200%, the accessibility tree of a word's page, and which thing each pixel of a drawing picks.
- Teaching, noting and putting right by keyboard alone. Enter held in the phrase, and on a card, Hatch and Start over. Double taps that open a dialog, and clicks and drags at its edges.
- Back after another tab's change, with and without the browser's page cache. A frozen tab, blocked storage, site data cleared during play, and a clock that's 400 days out either way.
- Notes on words such as "10", "null" and "constructor", through two tabs and a reload. Punctuation inside words.
- Putting a pet right after 5 and 20 wrong lessons.

### For the owner to decide

I saw each of these, and the worst come first. The first review's ten are still open.

1. **After Dismiss, lessons are lost with no further warning.** With storage full or blocked, teach a word, and dismiss "Your changes couldn't be saved on this device". Later lessons look as if they were kept, and a reload loses them all. The warning stayed away for 11 lessons and 40 seconds, and came back only after a save had worked and another had failed. Should some sign stay while there's unsaved work?
2. **On a phone, a wish's bubble can hide the thing that's wished for.** At 390 px, say "snugglewumpus" while pointing at the yellow duck, apple and bear, and "bouncy" at the yellow, red and blue balls. Ask what Pip wants until it says both words. The bubble then hides all of the yellow ball, which is the only right answer, and most or all of four other things. It stays for as long as the wish does. The list under the house still works.
3. **A note, or its ticks, can go with one stray press.** "Remove note" has no confirmation or undo, and on a phone it can open right under the finger that tapped the card. A quick double tap is ignored, but a second tap 0.56 s later removed the note. A click outside a word's page drops unsaved ticks without asking.
4. **With large text on a phone, Play can't be tapped.** At 390 px, it's partly cut off with the browser's text at 150%, and is wholly outside the panel at 200%. At 150%, a word's page also scrolls sideways.
5. **Putting a pet right can be long, with no sign of progress.** Say "nom" 20 times while feeding the kibble, and note the red ball. It took 44 true answers, and the score went up and down between 12 and 22 until the last. Five such lessons took 9. README.md says that a long history takes more, but the page doesn't.
6. **Punctuation inside a word splits it,** though README.md says that it makes no difference. "z!b" teaches "z" and "b", and "n.o.m." teaches three words. A non-breaking hyphen and a left quote split a word too, as in "zig‑zag" and "p‘tang". "❤" and "❤️" are two words.
7. **A pet can cheer when it's told No.** Say "wug" while pointing at the yellow bear, the red duck and the blue ball, press "Fetch it", and answer No. Pip hops and says "wug!", as it does for "Understood" but without the stars, while the strip says "Hmm. That goes against…".

## 2027-01-09, at 4512bf6

**No bug found.**

### What I tried

All of it was on the built page, in Chromium.

- About 950 random steps in two tabs, at 1280×720, 320×680 and 740×340, against a separate model of the learning rules. They taught, answered, fetched, noted, settled, put right, forgot, renamed, hatched and changed pets. Every card, saved occasion and celebration (87 of them) was as the model said.
- Double clicks and double taps on the buttons that move the page, at six sizes. Enter held on Forget, and Escape in its confirmation.
- The score and its button with all 24 things wrong, down to 320×480 and 568×320.
- Odd phrases: markup, emoji, accents, Greek, Hebrew, and a paste of 50,000 words.
- A full device, a save that was cut short, a tab on an older release, and killing the browser after lessons and after Start over.
- 3,000 occasions over 500 words, and 40 pets with 100 words each. The slowest press took 2.1 s, to open Family.

### For the owner to decide

I saw each of these. They're deliberate, already named, or out of a person's reach, but each could cost someone something. The worst come first.

1. **Forget can take a note without saying so.** Teach "nom" once, answer two questions, save a note, and forget the lesson. The confirmation says that Pip will lose the word, but not that the note goes too. There's no undo. Should it mention the note?
2. **Forget can undo another word without asking.** Say "dax nom" while feeding the red apple, "nom" while feeding the kibble, and "dax" while pointing at the red apple. Note the eight foods for "nom", "only eating". On the page for "dax", forget the first occasion. "nom" drops from "Understood" to 14 of 24, and nothing points that out.
3. **A save that can't be read is replaced by the next lesson.** The page says that it couldn't be read, but not that teaching will replace it, and the warning then goes. The old text stays in the browser's storage, where the page can't reach it.
4. **A tab that can't save goes on taking lessons,** even after another tab has saved and they can never be kept. It warns, but only README.md says what to do.
5. **A tab on a release from before notes erases every note** with its next lesson. Neither tab says so.
6. **Start over is never overtaken.** Open its confirmation, teach a word in another tab, and press "Say goodbye". That word goes too, where "Forget it" would have been refused. The confirmation does say "every word".
7. **A lesson can be lost with no message in two races,** which I could only win by script. One is two tabs that save together: within 5 ms for a new family, and within 50 ms for 21 pets with 100 words each. The other is a lesson in the 35 ms or so before a family comes back after a crash. The family itself was whole both times.
8. **"That didn't count. Try it again." stays until the next saved change.** After an overtaken "Forget it", it's still there after a fetch that worked, and shows on any other word's page.
9. **Symbols count as letters.** "nom~" and "nom^^" are new words, though "nom!" and "nom :)" are "nom". "Straße" and "STRASSE" are two words, as README.md says.
10. **At 320 px wide, Yes and No jump when the banner goes:** by 6 px for "nom", and by 21 px for "snugglewumpus". They don't for "nom" at 360 or 390.

A pet whose only example was refused does fetch it again, as README.md says, and the strip says how to get past that.
