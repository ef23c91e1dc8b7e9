# Reviews

## 2027-01-09, at 4512bf6

**No bug found.**

### What I tried

All of it was on the built page, in Chromium.

- About 950 random steps in two tabs, at 1280×720, 320×680 and 740×340, against a separate model of the learning rules. They taught, answered, fetched, noted, settled, put right, forgot, renamed, hatched and changed pets. Every card, saved occasion and celebration (87 of them) was as the model said.
- Double clicks and double taps on the buttons that move the page, at six sizes. Enter held on Forget, and Escape in its confirmation.
- The score and its button with all 24 things wrong, down to 320×480 and 568×320.
- Odd phrases: markup, emoji, accents, Greek, Hebrew, and a paste of 50,000 words.
- A full device, a save that was cut short, a tab on an older release, and killing the browser after lessons and after Start over.
- 3,000 occasions over 500 words, and 40 pets with 100 words each. The slowest press took 2.1 s, to open Family.

### For the owner to decide

I saw each of these. They're deliberate, already named, or out of a person's reach, but each could cost someone something. The worst come first.

1. **Forget can take a note without saying so.** Teach "nom" once, answer two questions, save a note, and forget the lesson. The confirmation says that Pip will lose the word, but not that the note goes too. There's no undo. Should it mention the note?
2. **Forget can undo another word without asking.** Say "dax nom" while feeding the red apple, "nom" while feeding the kibble, and "dax" while pointing at the red apple. Note the eight foods for "nom", "only eating". On the page for "dax", forget the first occasion. "nom" drops from "Understood" to 14 of 24, and nothing points that out.
3. **A save that can't be read is replaced by the next lesson.** The page says that it couldn't be read, but not that teaching will replace it, and the warning then goes. The old text stays in the browser's storage, where the page can't reach it.
4. **A tab that can't save goes on taking lessons,** even after another tab has saved and they can never be kept. It warns, but only README.md says what to do.
5. **A tab on a release from before notes erases every note** with its next lesson. Neither tab says so.
6. **Start over is never overtaken.** Open its confirmation, teach a word in another tab, and press "Say goodbye". That word goes too, where "Forget it" would have been refused. The confirmation does say "every word".
7. **A lesson can be lost with no message in two races,** which I could only win by script. One is two tabs that save together: within 5 ms for a new family, and within 50 ms for 21 pets with 100 words each. The other is a lesson in the 35 ms or so before a family comes back after a crash. The family itself was whole both times.
8. **"That didn't count. Try it again." stays until the next saved change.** After an overtaken "Forget it", it's still there after a fetch that worked, and shows on any other word's page.
9. **Symbols count as letters.** "nom~" and "nom^^" are new words, though "nom!" and "nom :)" are "nom". "Straße" and "STRASSE" are two words, as README.md says.
10. **At 320 px wide, Yes and No jump when the banner goes:** by 6 px for "nom", and by 21 px for "snugglewumpus". They don't for "nom" at 360 or 390.

A pet whose only example was refused does fetch it again, as README.md says, and the strip says how to get past that.
