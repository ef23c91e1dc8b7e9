# The Very Literal Pet

Teach a creature your own made-up words by using them around the house, then find out what it thinks they mean.

    stet run --watch    # serves it at http://127.0.0.1:8080, and needs Node 22.15 or later
    stet prove          # proves the claims
    stet test           # runs the tests, a few of them in Chromium

It's written in Stet, whose pages are experimental. It has only been tried in Chromium.

## How to play

- **Teach.** Pick a thing, type a phrase of up to six words, and press Point, Feed or Play. Enter repeats the last button. Capitals and punctuation make no difference.
- **Answer.** When the pet is torn between meanings, it brings you an example. Say yes or no, or just carry on.
- **Try it out.** "Fetch it" sends the pet after your phrase. "What do you want?" has it ask for something, which it also does if it's left alone for half a minute.
- **Read its dictionary.** Each word shows everything that the pet thinks it covers. Open one to see the occasions behind the guess, to make the pet forget one, or to respell the word.
- **Hatch an egg,** under Family. The parent teaches the baby all that it believes. You can go on teaching any pet, and see where their words part company.

The family is saved in the browser, and its open tabs share it.

## How it learns

A pet can think of 134 meanings. Each is one particular thing, or up to two features (shape, color, size, spots, room, being food, eating, playing), or anything at all. So it can't learn "red or blue", "not red" or word order.

All that's saved for a pet is its diary of occasions. For each word, it keeps the meanings that the fewest of that word's occasions go against. Every occasion has one vote, whether it came from you or from a parent, so a baby takes some convincing. Among tied meanings it prefers the fussy ones, and looks above all, which is how dinner comes to mean anything in a blue bowl. "Sure" means that one meaning fits better than any other, and not that it's right.

## The rules, and how they're checked

The rules are in site/src/rules/, which has no vars or views. The proofs are about calls that return.

| Rule | Proved | Only tested |
|-|-|-|
| It uses only words it has heard | The dictionary has just the words that were said to the pet. Every word of a wish is one of those, and fits what's wished for. A baby is taught only words that its parent has heard. | That the speech bubble shows no other words, through generated games. That a pet which has the words does make wishes. |
| Each guess points to real occasions | A word's clues are exactly the diary's occasions that have that word. Every guess fits at least one occasion when the word was used or agreed to. No meaning with such an occasion has fewer against it. A meaning that it can think of, and that you use consistently, is never ruled out. | That a word's page lists those occasions. What each meaning covers, and how it's put into English. |
| When two meanings fit equally well, it asks with an example that separates them | The next question is about a word with a tie, and no tie is overlooked. Its example fits one of the tied meanings and not another. | That such an example always exists. That is checked on every call, and a test finds that no two of the 134 meanings fit the same scenes. That seven honest answers settle any meaning from any one example. That the pet holds the example up. |
| Renaming every word changes nothing it learns | If no two words are merged, each renamed word has the same clues, guess and doubts, and the words are in the same order. | That it also fetches, wishes and teaches the same. That the Rename button never merges two words. Splitting a phrase into words. |
| Misunderstandings are handed down | A baby ends up sure of exactly its parent's guess, for every word. It learns that from occasions, and not by copying. | That the teaching always finishes, which is checked for all 134 meanings. |

It's also proved that of the words in your phrase that the pet knows, no scene fits more than the one that it fetches, and that the pet refuses a gift exactly when one of its own words doesn't fit. Start over can't happen without a yes, which is a proof that rests on Stet's experimental model of a page. Everything else about the page is only tested, including forgetting, saving and using two tabs.

## The code

| In site/src/ | What it has |
|-|-|
| rules/ | The house, meanings, guessing, the diary, errands, upbringing and the family |
| household.stet | The saved family |
| play.stet, prompt.stet | What the person can do, and what the pet is waiting to hear |
| acting.stet | The pet's moves, which are only for show |
| wording.stet, narration.stet | The English |
| art/, views/ | The SVG drawings, and the page's parts |

It uses Stet's look, tabs, dialogs and icons. It leaves out four parts that might have fitted. The family's words aren't a data_table, because pets that agree share a line, so there are no columns. The family isn't a tree_view, since it's a few portraits with nothing to fold away. The list of 24 things is a plain select and not a combobox, since it's mostly set by clicking the house. There are no toasts, because the strip under the house says what has happened.
