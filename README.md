# The Very Literal Pet

Teach a creature your own made-up words by using them around the house, then find out what it thinks they mean.

    stet run --watch    # serves it at http://127.0.0.1:8080, and needs Node 22.15 or later
    stet prove          # proves the claims
    stet test           # runs the tests, a few of them in Chromium

It's written in Stet, whose pages are experimental. It has only been tried in Chromium.

## How to play

- **Teach.** Pick a thing, type a phrase of up to six words, and press Point, Feed or Play. Enter repeats the last button. Capitals make no difference. Punctuation separates words, apart from a plain hyphen or an apostrophe inside one, and symbols count as letters.
- **Answer.** When the pet is torn between meanings, it brings you an example. Say yes or no, or just carry on. It cheers an answer that leaves it sure, unless that goes against a guess that it keeps.
- **Try it out.** "Fetch it" sends the pet after your phrase. "What do you want?" has it ask for something, which it also does if it's left alone for half a minute with no question waiting. Pick the thing and press Give, whose label wraps if it has to. While a wish waits, the pet's bubble keeps to the lawn and covers no thing. It may be cut short there, but the strip under the house has the whole wish.
- **Read its dictionary.** Each word shows everything that the pet thinks it covers. Open one to see the occasions behind the guess, to make the pet forget one, or to respell the word. That respells it in this tab's phrase box too.
- **Say what you meant,** on a word's page. Tick the things, choose "whatever we do", "only eating" or "only playing", and save. The page then scores the pet's guess, and pictures where it's wrong.
- **Put the pet right,** from the same page. It brings examples for you to answer until it has understood.
- **Celebrate.** However you get a word understood, the pet cheers, with stars and a banner.
- **Hatch an egg,** under Family. The parent teaches the baby all that it believes. You can go on teaching any pet, and see where their words part company.

The family is saved in the browser, where it outlasts a crash, and its open tabs share it. A press that another tab's change has overtaken doesn't count, and the page says so. Start over is the exception, and wipes whatever is there.

A tab shows a warning for just as long as it has changes that it couldn't save. It can't be dismissed, and covers no button. It's above the house, and above the score on a word's page. It comes into view after each press whose change isn't saved, and when a word's page opens, even if that leaves no room for a score or a banner.

## Notes

- A word has one note for the whole family, with at least one thing in it. It follows a renaming, lasts while any pet knows the word, and is saved like a lesson.
- A pet can't read your notes. Saving, changing or removing one doesn't even interrupt its question, fetch or wish, in that tab or another. If your note earns a celebration, the pet cheers for a moment, while its question, fetch or wish stays just as it was.
- A pet agrees with you on a thing if its guess and your note give the same answer for pointing at, eating and playing with it. "Understood" means that it agrees on all 24, whether or not it's "Sure". The score is for the saved note, and not for ticks that you haven't saved.
- If none of a pet's meanings would score 24, the note is too subtle. The page names the one that scores highest, with ties going to the one that a pet prefers, and you can settle for that.
- Any other note that isn't understood can be put right. Each answer is one ordinary occasion, even if it contradicts your note. True answers always end in "Understood", and eight are enough for a word with one occasion. A long, wrong history has to be outvoted, so it takes more, and the same example may come up again.
- Later ends that early. So do changing or removing that word's note, and whatever drops any question, such as a lesson, a fetch, a reload or another tab's change to the pets.
- "Save note" and "Settle for that" bring the score into view, with "Put Pip right" or "Settle for that" if one is offered. In a short window, that button comes before the pictures. The message that a press didn't count comes into view too.

## Celebrations

- A lesson, an answer, a Forget, "Save note" or "Settle for that" is celebrated if it turns a word to "Understood" for the pet that's out. Nothing else is, and nor is a press that was overtaken or made in another tab. Celebrating adds no occasion and changes no score.
- One press earns one celebration, for the first such word in its phrase. For a Forget, that's the phrase of the forgotten occasion, so it may not be the word whose page is open. A word that slips can be celebrated again.
- The pet cheers with the word in its bubble, after acting out the lesson if there was one. The stars and the banner come at once, and are scrolled into view. They're over the roof of the house, or under the note if a word's page is open, and they cover no button and take no focus.
- They go after four and a half seconds, or as soon as the banner stops being true of the pet that's out. A word's page keeps their space until it's closed, so that no Forget slides under the pointer.
- A screen reader hears the sentence once, even if a word's page opens or closes meanwhile. With reduced motion, the stars stay still.

## Limits

- A pet keeps its guess when its only example is refused, and may fetch the same thing again. Show it another example, put it right, or make it forget.
- There's no download. The browser has the only copy of a family, and the page can't recover a save that it can't read.
- Forget has no undo. It asks first only if a word would be lost altogether, and then names each word whose note would go too. It removes the occasion for every word of the phrase.
- The next lesson replaces a save that can't be read.
- "Remove note" doesn't ask, and closing a word's page drops unsaved ticks.
- Two tabs that save within milliseconds of each other can lose a lesson.
- On a phone with text at 200%, Play is cut off.
- Capitals don't follow German or Turkish rules, so "Straße" and "STRASSE" are two words, as are "İpek" and "ipek".
- A release from before there were notes drops them when it saves, so reload any tab that still has one open.

**If a tab says that it can't save,** keep it open, and leave the game's other tabs alone. Make room on the device, without clearing this site's data, and then teach one more lesson, which saves the rest with it. If another tab has saved in the meantime, the first can't save again. Write down its unsaved lessons and notes, reload it, and give them again.

## How it learns

A pet can think of 134 meanings. Each is one particular thing, or up to two features (shape, color, size, spots, room, being food, eating, playing), or anything at all. So it can't learn "red or blue", "not red" or word order.

All that's saved for a pet is its diary of occasions. For each word, it keeps the meanings that the fewest of that word's occasions go against. Every occasion has one vote, whether it came from you or from a parent, so a baby takes some convincing. A meaning also has to fit some occasion when the word was used or agreed to, so noes alone can't overturn a word's only example. Among tied meanings it prefers the fussy ones, and looks above all, which is how dinner comes to mean anything in a blue bowl. "Sure" means that one meaning fits better than any other, and not that it's right.

## The rules, and how they're checked

The rules are in site/src/rules/, prompt.stet and acting.stet, which have no vars or views. Their proofs share three gaps:

- They stop where the page begins. That a button hands a rule the right pet, word and scene, and that the page shows the answer, is only tested.
- They take what each meaning covers as given. All 134 are tested against their English, and a hand-written account of the house.
- They say that a rule's answer is right, but mostly not that the rule always finishes.

| Rule | Proved | Only tested |
|-|-|-|
| It uses only words it has heard | The dictionary has just the words that were said to the pet. Every word of a wish is one of those, and fits what's wished for. A baby is taught only words that its parent has heard. The pet's moves add no words to those that they're given. | That whichever pet is out has heard every word in its bubble and its question. That's checked after each event of every page test, but not in the released page. |
| Each guess points to real occasions | A guess rests on all the occasions of its word, and no others. Of the meanings that fit a time when the word was used or agreed to, the pet keeps exactly those with the fewest occasions against them. So a meaning that it can think of is never ruled out if every occasion agrees with it. A baby's occasions include its parent's lessons, which can outvote yours. | That a word's page lists those occasions. |
| When two meanings fit equally well, it asks with an example that separates them | Every tie has such an example. When the pet looks for a question, it finds one exactly when some word has a tie. The example fits one of the tied meanings and not another, and is the thing that the pet holds. | That it looks for one after a lesson or an answer. That the page shows that example, and saves your answer against it. That a question goes when its tie does. That seven honest answers settle any meaning from any one example. |
| Renaming every word changes nothing it learns | Renaming a word respells it for every pet, and changes nothing else. It's refused exactly when that spelling is another word of any pet's, so no two words merge. After that, or any renaming that merges no words, the dictionary has the same occasions, guesses and doubts in the same order, and gives the same next question. With the same luck, it gives the same fetch and the same wish. | That a baby gets the same lessons. That the Rename form passes on the word and the spelling. That the phrase box follows a renaming, but not one that's refused or overtaken. Splitting a phrase into words. |
| Misunderstandings are handed down | A baby ends up sure of exactly its parent's guess, for every word. It learns that from occasions, and not by copying. | That the teaching always finishes, which is checked for all 134 meanings. |
| Each pet has its own diary | Saving a lesson or an answer adds one occasion, for the pet that's out. Apart from Start over, no change to a family loses a pet or alters its parent, and only renaming touches a pet that isn't out. | That each answer is saved, apart from a no to a whole phrase, which sets the pet trying one word at a time. Keeping the family in the browser, sharing it between tabs, refusing an overtaken press, and warning of unsaved changes. A real crash has only been tried by hand. |
| Forgetting loses just that occasion | The other lessons are kept, and so are the answers about any word that's still known. The answers about a lost word go. A word that wasn't part of the occasion keeps its guess and its doubts. | That each Forget button is for the occasion beside it. |
| It takes its words literally | What it fetches fits as many of your words as anything could, going by its guesses. It has a wish exactly when it has a word that fits some meal or game, and doesn't fit everything. It takes what it wished for, and refuses a gift exactly when one of the wish's words doesn't fit. The word that it blames is one of those that don't. | Picking out the words of your phrase that it knows. That the caption and the bubble name the blamed word. |
| A pet can't read your notes | Saving, changing or removing a note leaves every diary, and which pet is out, just as they were. The rules for its guesses, doubts, own questions, fetches, wishes and a baby's lessons are given no notes. | That the pet isn't interrupted, from the same tab or another, and is just as it was after cheering a note. |
| A note stays with its word | Saving or removing one changes no other. It follows a renaming, and forgetting removes it exactly when no pet knows the word any more. The notes that are listed for a Forget's confirmation are exactly those that it removes. Nothing else touches it, apart from Start over. | That the form saves what's ticked, and refuses an empty note. Two tabs, and saves from before there were notes. |
| "Understood" means agreeing on everything | The score counts the things for which the guess and the note give the same three answers, and a word is understood exactly when all do. Every other thing has the right one of the three headings. | That the page shows those scores and pictures. Each pet's "Understands 1 of 2". |
| The nearest meaning is the best that a pet could do | A note is too subtle exactly when no meaning would be understood. None scores higher than the nearest, and none that a pet prefers scores the same. | That "Settle for that" gives a note for just that meaning, which is checked for all 134. |
| Putting it right ends in "Understood" | There's an example exactly when a note is neither understood nor too subtle. Whatever is in the diary, adding the true answer to each example comes to an end, with the word understood. | That eight answers are enough after one occasion, which is checked for all 134 meanings and 72 scenes. That the page shows each example, saves your answer, goes on and stops when it should. |
| Only a word that has just been understood is celebrated | A word is chosen exactly when the pet that's out understands a word of the phrase that it didn't before. It's the first such word. A lesson, an answer, a Forget or a note can't get a word outside its phrase understood. | That each press passes on its own phrase, and the family as it was before. The cheer, the stars and the banner: what they say, where they are, and when they go. |

Six more proofs are about the page's handlers, and rest on Stet's experimental model of a page:

- Start over can't happen without a yes.
- Forgetting is always preceded by a check for words that it would lose, and by a yes if there are any. That the check reads the right pet's diary is only tested.
- It's also preceded by a check for notes that it would remove. If there are any, it needs a yes to the message that was made from that list. That the check reads the family that's on the screen, and that the message names each word, is only tested.
- Changing pets, forgetting, renaming, hatching and starting over each interrupt the pet. That they do so after the change, and that another tab's change to the pets does too, is only tested.
- The page looks for a word to celebrate only after a lesson, an answer, a Forget or a change of note in this tab. Each look starts at most one celebration, for the chosen word. That nothing else starts one, and that an overtaken press earns none, is only tested.
- Starting a celebration makes no change to the family, so it adds no occasion and changes no score.

interruptions.tests cuts short each way that a pet can speak, by changing pets, forgetting, renaming and starting over, from the same tab and from another. promises.tests plays generated games in two tabs, against a tally of what each pet has heard and which words have notes. household.tests tries each press that saves, apart from Start over, in a tab that hasn't yet heard of another's change. It also tries each one on a full device, and plays generated games in which the warning has to show exactly while a reload would lose something. wishes.tests measures a wish's bubble, and whether buttons hold their labels, from 320 to 1280 px wide. cheering.tests checks which generated answers are cheered. celebration.tests plays generated games too, and compares the celebrations with the dictionary's badges. What a screen reader hears is tested from the markup, and hasn't been tried with a real one. Tests see only where the stars end up, so the burst itself was checked by hand.

## The code

| In site/src/ | What it has |
|-|-|
| rules/ | The house, meanings, guessing, the diary, errands, forgetting, renaming, upbringing, notes, correcting, breakthroughs and the family. vote.stet, errands_renamed.stet and put_right.stet are only proofs |
| household.stet | The saved family |
| play.stet, prompt.stet | What the person can do, and what the pet is waiting to hear |
| celebration.stet | Which word is being celebrated, and for how long |
| acting.stet | The pet's moves, which are only for show |
| wording.stet, narration.stet | The English |
| art/, views/ | The SVG drawings, and the page's parts |

It uses Stet's look, tabs, dialogs and icons. It leaves out five parts that might have fitted. The family's words aren't a data_table, because pets that agree share a line, so there are no columns. The family isn't a tree_view, since it's a few portraits with nothing to fold away. The list of 24 things is a plain select and not a combobox, since it's mostly set by clicking the house. A note's things are checkboxes and not a MultiSelect, since they're ticked by their pictures, with nothing to type. There are no toasts, because the strip under the house says what has happened. Nor is the banner one, since a toast floats over whatever buttons are in its corner, and stays while the pointer is on it. Stet's notice of a failed save is turned off, since it covers buttons too, and can be dismissed.
