# Notes

## Open questions
- **Is it all right that a copy which follows on from the very books in the folder is always accepted?** Say that you copy layout.json, then empty the folder or go back to a still older copy, and make exactly the books that came before your copy. If you now put it back, the files are just those that a run which was cut short leaves, so the next run keeps to it. Only a random number or a date in each edition could tell the two apart, and then the same lists would no longer give the same files.

## Rules that must always hold
1. A word that my pupil has learned is on the same page and square in every later book.
2. Each book has all the words of its stage and the earlier ones, and none from a later stage.
3. Urgent words are on the same squares of every page.
4. In every book, my pupil can get to every word within my limit on page turns, using only links that are printed in that book.
5. Nothing is put on a square that my pupil can't reach.
6. Apart from what I pin, the words that are needed most are the easiest to get to.
7. The word finder sends me to the square where the word really is.
8. A later run keeps the places of the taught words, or is refused.
9. Running the same command again on the same files never moves a taught word.
10. The order of my rows never changes the picture on a link that my pupil has learned, except by settling a tie for a place. I'm told whenever such a picture does change.
11. A taught word's place is never forgotten unless I give `--drop` or `--taught 0`.
12. Whichever topics come and go, a taught word that stays keeps its page, its square and the links that lead to it.
13. No two links in a book have the same title.
14. Whatever I pin is on that page and square in every book that shows it, or the run is refused.
15. A pin never moves a taught word, the links that lead to it, or the way home from it.
16. A list with no pins is laid out as it was before there were pins.
17. A taught word that I rename has the page and square that it had under its old spelling.
18. A list with no `was` is laid out as it was before there was that column.
19. A taught spelling that's still in its topic only changes square if one row renames its word and its own row renames another.
20. An older layout.json never moves a taught word, beside books that were drawn since there have been editions.

## Other rules
- Page turns count from page 1, the home page. Going back to it after a word isn't counted.
- An urgent word's square is blank on every page until its stage.
- Unpinned urgent words get the easiest squares that no pin uses on any page, even ahead of more frequent words. Their topics are ignored.
- On every page but the first, one square leads back to page 1. It's the hardest that no urgent word has and no topic's word is pinned to. The home page uses that square like any other.
- Among a topic's pages that take as many turns, the earlier stages' words go on the earlier pages, which keeps the first books thin. Frequency then picks the squares within each page.
- A topic that needs every turn gets its link on the home page however rare its words are, even if that puts a core word behind "More words".
- A link ranks by the total frequency of the words behind it, and is printed once one of them has been introduced.
- A link has the same picture in every book, even one that's too early for the word that it borrows from.
- The order of the rows may decide what a link's picture changes to, but never that it changes, except by settling a tie for a place, as when two new words tie for the last square behind the link.
- `--taught` frees an untaught word even if a learned link borrows from it. If that changes the link's picture, it's reported. Rarely, just repeating a command does it, if the run before added a word to a taught stage.
- A link with no kept word behind it chooses its picture afresh, and that isn't reported.
- Words that tie in frequency and stage are placed in the order of their rows. But when `--taught` frees a word that a learned link borrows from, or one that could decide whether such a link gains a picture, ties go by the last run's places, and then by spelling.
- Squares that are equally easy are filled in reading order.
- Pages are numbered in the order that the stages need them, so a book grows at the back. Words that are added in a later run can leave gaps in an early book's page numbers. So can a topic's first page that only has later stages' words because of pins, since it still comes before the topic's other pages.
- A topic that can't fit behind one link within the limit gets several, such as Food and Food 2. Topics only share a page when the book is a single board, as with `--turns 0`.
- A topic's first page has its name. Any extra page, of a topic or of the core words, skips to the next number whose title no topic or earlier page has, whatever the capitals. Each run works that out from its own list, so Food's second page is "Food 3" just while there's a topic Food 2, and the change of title isn't reported.
- A topic has gone once no row has it, not counting urgent rows. Its page numbers are only used again if they come after every kept word's. Otherwise they're left as a gap, so the other topics keep their numbers and colors. If it comes back, it gets new pages.
- A link with no kept word behind it keeps its blank square, unless its topic has gone, its page comes after every kept word's, or a pin wants the square or moves the link.
- A link that's pinned elsewhere keeps its page. One that gives way to a pin leaves its pages as a gap, and its words are laid out afresh. If it was a topic's first, the topic's next page takes the name. But where that topic has pinned words and a kept word, the link keeps its page and moves to the home page's hardest free square, if there is one.
- A link's row can't have a stage, a frequency, an urgency, a picture or a `was`, since its word may have been forgotten. Urgent rows don't count as its topic's words.
- A taught word on a topic's later page, or behind "More words", can't be pinned, since a pin means the first page or the home page.
- A topic's word that was taught on a single board can't be pinned once the book has more pages, since its pin then means the topic's first page. The refusal says to take the pin off, and suggests no turns. It's also given for lack of room, if some number of turns would do without such pins.
- If pins leave no square for the way home, the book is a single board if it all fits on one, whatever `--turns` is. Otherwise it's refused for lack of room.
- A refusal names one pin. Mistakes in the pins themselves come before what's in their way from the last run, and both come before a lack of room.
- Capitals don't tell words or topics apart. A word may be in two topics, but not twice in one, and an urgent word is listed only once. A page keeps its topic's capitals until no row has them, and then takes the first row's.
- Spaces around a cell are ignored, and a run of them inside it counts as one, except in a picture file's name.
- Ignored columns are named as soon as the list has been read, so also if the reach, a picture or a pin's square is then refused. A heading is printed without the spaces around it, and once for each column that has it.
- A picture counts as a file's name if it ends in a dot and three or more letters. Anything else is printed as a symbol, so `cup` without its `.png` prints as those letters.
- A stage that introduces no word has no book, and a run removes the book of a stage that has gone.
- Without `was`, a change of spelling counts as one word taken off and another added, so a taught word's needs `--drop`.
- A renamed word keeps its earliest stage, and a link that borrowed its picture goes on doing so, even if `--taught` frees the word.
- Two rows that look for the same old word are refused even if it isn't there, or there was no last run.
- A row with a taught word's spelling can't rename even a word that `--taught` frees, unless the taught one is renamed too. A refusal of a `was` that would move a taught word comes before any other for what's kept.
- A `was` that's passed over is reported on every run that has it, even just a repeat of a swap, and even if the other word is freed or taken off in that run.
- A `was` that only changes a word's capitals is reported as a renaming. One that leaves the spelling just as it was isn't.
- The refusal that asks for `--drop` comes after all the others. It names five words at most, in the order of the last run's rows.
- A taught word's spelling can't leave one topic and be new in another in the same run. If it was in both already, either can be taken off. A renamed word has neither left nor is new.
- A word that has gone is named with the topic that its row had, as in "No longer in the books: orange (Food)". A core or urgent word gets "(no topic)".
- What's kept, what's renamed, what has gone and which pictures change are printed before anything is saved. So a run that then fails has printed them too, and one that can't print them saves nothing.
- `--taught` goes by the stages that a word had in earlier runs. One that this run's list first brings forward to a taught stage is laid out afresh, and kept from then on.
- A refusal for lack of room, or of a pin for what's kept, advises `--taught`, or `--taught 0` if that was given. It advises neither if no word was being kept.
- `--taught` is refused if there was no last run, unless it's 0.
- A later run is refused if the grid has another size, if a kept square is out of reach, if a kept page is past the limit on turns, or if the folder has books and no usable layout.json.
- A run makes a new edition if anything in layout.json changes, even the order of the rows. After one that changes nothing, a copy from just before it is still good.
- layout.json is called older whenever a book names an edition that it doesn't list, so also if one of them comes from another folder. Only the `stage-N.html` files count, and not the word finder. Being damaged comes before that, and that before any refusal for what's kept.
- Even `--taught 0` reads layout.json and the start of each book, and stops if one is there but can't be read.
- layout.json is called damaged if it isn't a layout, if it breaks one of rules 2 to 5, or if it has a word twice in one topic, a link on a page that nothing leads to, a word put off from a later stage than its own, or a link that borrows from a word that has no picture or isn't behind it.
- `--turns` is at most 255, and a frequency is at most a billion.
