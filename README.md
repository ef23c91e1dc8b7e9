# The Very Literal Pet

This is a game about being misunderstood. You teach a creature your own made-up words by using them around the house, and then find out what it thinks they mean.

To play, run `stet run --watch`, and open http://127.0.0.1:8080. That needs Node 22.15 or later.

## A first game

Your pet, Pip, knows no words. Teach it one for dinner.

1. Pick the blue bowl of kibble, type "nom", and press **Feed**.
2. Pick the blue bowl of fish, and press **Feed** again. In Pip's dictionary, the card for "nom" reads "anything in a blue bowl" and "1 of 14 ideas".
3. Open that card, and write a note of what you meant. Tick the kibble, fish, noodles, cocoa, milk and three apples, choose "only eating", and press **Save note**. The score is "Agrees on 14 of 24".
4. Press **Put Pip right**. The strip under the house asks "Pip nibbles the red apple. Is this “nom”?"
5. Answer **Yes**. A banner says "Understood! Pip takes “nom” to mean eating any food, just as you do."

## The rules

**Teaching.** Pick a thing, type up to six words, and press Point, Feed or Play. Enter repeats the last button. When the pet is torn between meanings, it brings an example, which you can answer or ignore. Each lesson or answer is an *occasion* in its diary, and that's all that a pet remembers.

**Guessing.** A pet can think of 134 meanings. Each is one particular thing, or anything at all, or up to two features out of shape, color, size, spots, room, being food, eating and playing. So it can't learn "red or blue", "not red" or word order.

Of the meanings that fit a time when a word was used or agreed to, the pet keeps those that the fewest occasions go against. In a tie it prefers the fussy ones, and looks above all. "Sure" means that there's no tie, and not that it's right.

**Fetching and wishing.** "Fetch it" sends the pet after your phrase. A no to a whole phrase isn't an occasion, but sets it trying one word at a time. "What do you want?" has it wish for something, as does half a minute alone with no question waiting. Pick the thing, and press Give.

**The dictionary.** Each card pictures all that the pet thinks a word covers. Open the word's page to see its occasions, to forget one, or to rename the word. Forget removes an occasion for every word of its phrase, and has no undo. It asks first only if a word would be lost altogether, and then names any notes that would go too.

**Notes.** A note says what you meant, and no pet can read it. Tick at least one thing, and choose "whatever we do", "only eating" or "only playing". The pet agrees on a thing if its guess and your saved note give the same answers for pointing at it, eating it and playing with it. The page pictures the rest. A word is "Understood" when they agree on all 24, whether or not the pet is sure.

**Putting a pet right.** The pet brings examples until it understands your note, and true answers always get it there. But if no meaning would score 24, the note is too subtle. The page then names the one that scores highest, and you can settle for that.

**Cheering.** When you get a word understood, the pet celebrates with a cheer, stars and a banner. It also cheers an answer that leaves it sure, unless that goes against a guess that it keeps, or it has more of a phrase or a note to go through.

**The family.** Hatch an egg under Family, and the parent teaches its baby all that it believes. Those occasions have one vote each, like yours, so a baby takes some convincing. You can bring out any pet, and see where their words part company. The family and your notes are saved in the browser, where they outlast a crash, and all its tabs share them.

## The fine print

### Words and notes

- Capitals make no difference. Punctuation separates words, apart from a plain hyphen or an apostrophe inside one, and symbols count as letters. So "n.o.m." is three words, and "nom!" is "nom", but "nom~" isn't.
- Renaming a word also respells it in this tab's phrase box.
- A word has one note for the whole family. It follows a renaming, and lasts while any pet knows the word.
- Saving, changing or removing a note, in any tab, leaves the pet's own question, fetch or wish as it was, even if the pet stops to cheer.
- An answer that's given while putting a pet right is an ordinary occasion, even if it contradicts your note. Eight true ones are enough for a word with one occasion. A long, wrong history takes more, and an example may come up again.
- Putting right ends early if you press Later, or change or remove that note. It also ends with whatever drops any question, such as a lesson, a fetch, a reload or another tab's change to the pets.

### Celebrations

- Only a lesson, an answer, a Forget, "Save note" or "Settle for that" is celebrated, and only in its own tab. It has to turn a word to "Understood" for the pet that's out, so a word that slips can be celebrated again.
- A press earns one celebration, for the first such word in its phrase. A Forget goes by the forgotten phrase, whichever word's page is open.
- The pet acts out any lesson, and then cheers with the word in its bubble. The stars and the banner come at once, over the roof, or under the note on a word's page. They take no focus.
- They go after four and a half seconds, or as soon as the banner is untrue of the pet that's out. A word's page keeps their space until it's closed, so that no Forget slides under the pointer.
- A screen reader hears the banner once, even if a word's page opens or closes. With reduced motion, the stars stay still.

### Tabs and saving

- A press is *overtaken* if another tab has changed the family, and this one hasn't yet shown that. It doesn't count, and the page says so. Nor does a yes to Forget, if another tab changed the family while it was asking. Only Start over is never overtaken, and wipes whatever is there.
- If just a note overtook an answer, a renaming or another note, the pet carries on. After any other overtaken press, it drops what it was asking, and greets you.
- A tab shows a warning for just as long as it has changes that it couldn't save. That's above the house, and above the score on a word's page, and it can't be dismissed.

**If you see that warning,** keep the tab open, and leave the game's other tabs alone. Make room on the device without clearing this site's data, and teach one more lesson, which saves the rest with it. If another tab has saved meanwhile, the first can't save again. Write down its unsaved lessons and notes, reload it, and give them again.

### What's in view

- A celebration scrolls into view, and so does the message that a press didn't count.
- Saving or settling a note brings its score into view, with "Put Pip right" or "Settle for that" if one is offered. In a short window, that button comes before the pictures.
- The warning comes into view after each unsaved change, and when a word's page opens. It wins if there's no room for a score or a banner too.
- Neither the warning nor a celebration covers a button, and Give's label wraps to fit.
- While a wish waits, the pet's bubble keeps to the lawn, and covers no thing. It may be cut short, but the strip has the whole wish.

## Limits

- A pet keeps its guess when its only example is refused, and may fetch the same thing again. Show it another example, put it right, or make it forget.
- There's no download, so the browser has the only copy of a family. The page can't recover a save that it can't read, and the next lesson replaces it.
- Two tabs that save within milliseconds of each other can lose a lesson.
- A release from before there were notes drops them when it saves, so reload any tab that has one open.
- "Remove note" doesn't ask, and closing a word's page drops unsaved ticks.
- Capitals don't follow German or Turkish rules, so "Straße" and "STRASSE" are two words, as are "İpek" and "ipek".
- On a phone with text at 200%, Play is cut off.
- Stet's pages are experimental, and this one has only been tried in Chromium.

## What's proved, and what's only tested

`stet prove` proves the claims, and `stet test` runs the tests, some of them in Chromium.

### The brief's four promises

**It uses only words it has heard.** It's proved that the dictionary has just the words that were said to the pet, and that a wish uses only those. A baby is taught only words that its parent has heard, and the pet's moves add no words to those that they're given.

It's only tested that the pet that's out has heard every word in its bubble and its question. Every page test checks that after each event, but the released page doesn't.

**Each guess points to real occasions.** It's proved that a guess rests on all of its word's occasions and no others, and that the pet keeps exactly the meanings that "Guessing" says it keeps. So none is ruled out while every occasion agrees with it.

It's only tested that a word's page lists those occasions.

**When two meanings fit equally well, it asks with an example that separates them.** It's proved that the pet finds a question exactly when some word has a tie. The example that it holds fits one of the tied meanings, and not another.

It's only tested that it looks for a question after a lesson or an answer, that your answer is saved against the example shown, and that a question goes when its tie does. Tests also show that seven honest answers settle any meaning from any one example.

**Renaming every word changes nothing it learns.** It's proved that renaming respells a word for every pet, and changes nothing else. It's refused exactly when the spelling is another word of any pet's. Any renaming that merges no words leaves the same occasions, guesses and doubts in the same order, and the same next question. With the same luck, it gives the same fetch and wish.

It's only tested that a baby gets the same lessons, that a phrase is split into the right words, and that the phrase box follows only a renaming that went through.

### The other rules

These are proved too, apart from what each says is only tested.

- **A baby** ends up sure of exactly its parent's guesses, which it learns from occasions. That the teaching finishes is only tested, for all 134 meanings.
- **A lesson or an answer** that's saved adds one occasion, for the pet that's out. Apart from Start over, nothing loses a pet or alters its parent, and only renaming touches a pet that isn't out.
- **Forgetting** loses just that occasion, and the answers about a word that goes with it. A word that wasn't part of it keeps its guess and its doubts.
- **A fetch** fits as many of your words as anything could, by the pet's guesses. Picking out the words that it knows is only tested.
- **A wish** comes exactly when some word fits a meal or a game, but doesn't fit everything. Its words all fit what's wished for. A gift is refused exactly when one of them doesn't fit, and such a word is blamed.
- **A note** alters no diary, no other note, nor which pet is out. Guesses, the pet's own questions, fetches, wishes and a baby's lessons are worked out without notes. That the pet isn't interrupted is only tested.
- **A note stays with its word** through a renaming, and forgetting removes it exactly when no pet knows the word any more. The notes that are listed for a Forget are exactly those that it removes. Apart from Start over, nothing else touches one.
- **The score** and "Understood" are as "Notes" says, and each thing that isn't agreed on has the right heading.
- **A note is too subtle** exactly when no meaning would be understood. None scores higher than the nearest, and a tie goes to the one that a pet prefers. That settling gives a note for just that meaning is only tested, for all 134.
- **Putting right** has an example exactly when a note is neither understood nor too subtle, and true answers end in "Understood" from any diary. That eight are enough is only tested, for all 134 meanings and 72 scenes.
- **The word to celebrate** is exactly the first of the phrase that has just become understood, and a lesson, an answer, a Forget or a note can't get a word outside its phrase understood. The cheer, the stars and the banner are only tested.

### The page's buttons

These proofs rest on Stet's experimental model of a page.

- Start over needs a yes.
- Forget first checks for words and notes that it would lose. If there are any it needs a yes, to a message that was made from the list of notes. It's only tested that it checks the pet and the family on the screen, and that the message names each word.
- Changing pets, forgetting, renaming, hatching and starting over each interrupt the pet. It's only tested that they do so after the change, and that another tab's change to the pets does too.
- The page looks for a word to celebrate only after this tab's lesson, answer, Forget or change of note. Each look starts at most one celebration, for the chosen word, and adds no occasion and changes no score. It's only tested that nothing else starts one, and that an overtaken press earns none.

### The gaps

- The rules' proofs stop where the page begins. It's only tested that each button and form hands a rule the right pet, words, occasion, scene and ticks, and that the page shows the answer.
- They take what each meaning covers as given. All 134 are tested against their English, and a hand-written account of the house.
- They say that a rule's answer is right, but mostly not that the rule always finishes.
- Saving, opening older saves, sharing between tabs, overtaken presses, the warning, layout and scrolling are only tested.
- A real crash, and the burst of the stars, were only checked by hand. What a screen reader hears is tested from the markup, and hasn't been tried with a real one.

## The code

| In site/src/ | What it has |
|-|-|
| rules/ | The rules, with no vars or views. vote.stet, errands_renamed.stet and put_right.stet are only proofs |
| prompt.stet, acting.stet | The rules for what the pet is waiting to hear, and for its moves |
| household.stet | The family, and each change to it |
| saving.stet, other_tabs.stet | Keeping it on the device, and following other tabs |
| play.stet | What each press does, and when the pet cheers |
| celebration.stet | Which word is being celebrated, and for how long |
| scrolling.stet | The order in which things come into view |
| wording.stet, narration.stet | The English |
| app.stet, views/, art/ | The page and its claims, its parts, and the SVG drawings |

Each .tests file is named for its subject, apart from the steps that tests share, which are in page_steps.tests and rules/helpers.tests. games.tests has generated games, and a tally of what each pet has heard. promises.tests plays those against the tally, celebration.tests against the dictionary's badges, and saving.tests on a full device. other_tabs.tests has each press overtaken, and interruptions.tests cuts short each way that a pet can speak. cheering.tests tries generated answers, and layout.tests measures buttons and bubbles from 320 to 1280 px wide.

The page uses Stet's look, tabs, dialogs and icons, and leaves out these parts:

- The family's words aren't a data_table, since pets that agree share a line, and there are no columns.
- The family isn't a tree_view, since it's a few portraits with nothing to fold away.
- The list of things isn't a combobox, and a note's ticks aren't a MultiSelect, since things are mostly picked by their pictures.
- There are no toasts, since the strip says what has happened. As a banner, a toast would cover buttons, and stay while the pointer is on it.
- Stet's notice of a failed save is off, since it covers buttons too, and can be dismissed.
