# Notes

## Rules that must always hold
1. A word that my pupil has learned is on the same page and square in every later book. A later run keeps that place, the links that lead to it and the way home from it, or is refused. That holds whichever topics come and go, whatever I pin, however often I repeat a command, and if I put an older layout.json beside books that were drawn since there have been editions. The place is never forgotten unless I give `--drop` or `--taught 0`.
2. Each book has all the words of its stage and the earlier ones, and none from a later stage.
3. Urgent words are on the same squares of every page.
4. In every book, my pupil can get to every word within my limit on page turns, using only links that are printed in that book.
5. Nothing is put on a square that my pupil can't reach.
6. Apart from what I pin, the words that are needed most are the easiest to get to.
7. The word finder sends me to the square where the word really is.
8. Whatever I pin is on that page and square in every book that shows it, or the run is refused.
9. A taught word that I rename has the page and square that it had under its old spelling. A taught spelling that's still in its topic only changes square if one row renames its word and its own row renames another.
10. The order of my rows may decide what the picture on a learned link changes to, but never that it changes, except by settling a tie for a place. I'm told whenever such a picture does change.
11. No two links in a book have the same title.

## Other rules
### Reading the list
- Capitals don't tell words or topics apart. A word may be in two topics, but not twice in one, and an urgent word is listed only once. An urgent word's topic is ignored, so its row doesn't count as one of that topic's.
- Spaces around a cell are ignored, and a run of them inside it counts as one, except in a picture file's name.
- A picture counts as a file's name if it ends in a dot and three or more letters. Anything else is printed as a symbol, so `cup` without its `.png` prints as those letters.
- A link's row can't have a stage, a frequency, an urgency, a picture or a `was`, since its word may have been forgotten.
- `--turns` is at most 255, and a frequency is at most a billion.

### Squares and pages
- Going back to the home page after a word doesn't count as a turn. The home page uses the square of the way home like any other.
- Unpinned urgent words get the easiest squares that no pin uses on any page, even ahead of more frequent words.
- A link ranks by the total frequency of the words behind it. But a topic that needs every turn gets its link on the home page however rare its words are, even if that puts a core word behind "More words".
- Among a topic's pages that take as many turns, the earlier stages' words go on the earlier pages, which keeps the first books thin. Frequency then picks the squares within each page.
- Squares that are equally easy are filled in reading order, and words that tie in frequency and stage are placed in the order of their rows. But when `--taught` frees a word that a learned link borrows from, or one that could decide whether such a link gains a picture, ties go by the last run's places, and then by spelling.
- A topic that can't fit behind one link within the limit gets several. Topics only share a page when the book is a single board.
- A topic's first page has its name, and keeps those capitals until no row has them, when it takes the first row's. Any extra page, of a topic or of the core words, skips to the next number whose title no topic or earlier page has. Each run works that out from its own list, so Food's second page is "Food 3" just while there's a topic Food 2, and the change of title isn't reported.
- Pages are numbered in the order that the stages need them, so a book grows at the back. Words that are added in a later run can leave gaps in an early book's page numbers. So can a topic's first page that only has later stages' words because of pins, since it still comes before the topic's other pages.
- A stage that introduces no word has no book, and a run removes the book of a stage that has gone.

### Links
- A link with no kept word behind it keeps its blank square, unless its topic has gone, its page comes after every kept word's, or a pin wants the square or moves the link.
- The page numbers of a topic that has gone are only used again if they come after every kept word's, so the other topics keep their numbers and colors. If it comes back, it gets new pages.
- A link that's pinned elsewhere keeps its page. One that gives way to a pin leaves its pages as a gap, and its words are laid out afresh. If it was a topic's first, the topic's next page takes the name. But where that topic has pinned words and a kept word, the link keeps its page and moves to the home page's hardest free square, if there is one.
- A link borrows from the first-listed word that has a picture, among those of the earliest stage behind it, and has that picture in every book. With no kept word behind it, it chooses afresh, and that isn't reported. Otherwise it keeps to the same word, even one that's renamed, put off or freed, until that word is no longer behind it or has no picture. It then chooses again, as does a link that had none, and prefers a word with the picture that it had. A freed word may land elsewhere, so, rarely, just repeating a command changes the picture, if the run before added a word to a taught stage.

### Pins
- `--drop` doesn't let a pin move a taught word, but a square that it frees can be pinned in the same run. A word that `--taught` frees follows its new pin.
- A taught word on a topic's later page, or behind "More words", can't be pinned, since a pin means the first page or the home page.
- If pins leave no square for the way home, the book is a single board if it all fits on one, whatever `--turns` is. Otherwise it's refused for lack of room.
- The refusal of a pin that was taught on a single board suggests no turns. It's also given for lack of room, if some number of turns would do without such pins.

### Taught words
- `--taught` goes by the earliest stage that a word has had since it was last laid out afresh. One that this run's list first brings forward to a taught stage is laid out afresh, and kept from then on. One that's freed can be taken off without `--drop`.
- `--taught` is refused if there was no last run, unless it's 0.
- Without `was`, a change of spelling counts as one word taken off and another added. A renamed word has neither left its topic nor is new in it, and keeps its earliest stage. If a spelling was in two topics already, either can be taken off.
- A `was` is looked for in its row's own topic, or among the urgent words if the row is urgent. If it isn't there, or there was no last run, the cell does nothing. Two rows that look for the same old word are refused even then.
- A `was` that would move a taught spelling is refused even with `--drop`. So a row with a taught word's spelling can't rename even a word that `--taught` frees, unless the taught one is renamed too.

### What a run prints
- Ignored columns are named as soon as the list has been read, so also if the run is then refused. A heading is printed without the spaces around it, once for each column that has it, and not if it's blank.
- What's kept, what's renamed, what has gone and which pictures change are printed before anything is saved. So a run that then fails has printed them too, and one that can't print them saves nothing. A word that has gone is named with the topic that its row had, and a core or urgent word with "(no topic)".
- A `was` is only reported on a kept word's row. One that only changes the capitals counts as a renaming, and one that leaves the spelling just as it was doesn't. One that's passed over, and names another word of the last run, gets a "Not renamed" line on every run that has it, even just a repeat of a swap, and even if the other word is freed or taken off in that run.

### Refusals
- A later run is refused if the grid has another size, if a kept square is out of reach, if a kept page is past the limit on turns, or if the folder has books and no usable layout.json.
- A run gives one refusal, and names one pin at most. Mistakes in the pins themselves come before a damaged layout.json, and that before an older one. Then come a `was` that would move a taught word, any other refusal for what's kept, and a lack of room. The refusal that asks for `--drop` is last, and names five words at most, in the order of the last run's rows.
- A refusal for lack of room, or of a pin for what's kept, advises `--taught`, or `--taught 0` if that was given. It advises neither if no word was being kept.

### layout.json
- It's called damaged if it isn't a layout, if it breaks one of rules 2 to 5, or if it has a word twice in one topic, a link on a page that nothing leads to, a word put off from a later stage than its own, or a link that borrows from a word that has no picture or isn't behind it.
- A run makes a new edition if anything in layout.json changes, even the order of the rows. After one that changes nothing, a copy from just before it is still good.
- It's also called older if it, or one of the books, comes from another folder and so the book's edition isn't listed. Only the `stage-N.html` files count, and not the word finder.
- Even `--taught 0` reads layout.json and the start of each book, and stops if one is there but can't be read.
