# Communication boards that grow

`boards` makes printable word boards for a pupil who speaks by pointing. Such a pupil learns by feel where the words are, so a word that's been taught must never move. You list the words, and draw the squares that your pupil can reach. The program lays out the final book, and then writes a book for each teaching stage, with the later words left blank. It also writes a word finder for adults.

## Making the books
Run these in this folder, to build the program and try it on a copy of the example list.

    stet build -o tmp/boards
    cp example/words.csv tmp/words.csv
    tmp/boards tmp/words.csv example/reach.txt --turns 2 --out tmp/books

The last command prints:

    stage-1.html: 19 words on 4 pages, within 1 turn
    stage-2.html: 46 words on 6 pages, within 1 turn
    stage-3.html: 80 words on 9 pages, within 2 turns
    word-finder.html: where each word is

Those files are in `tmp/books`. Open a book in a browser, and print it in landscape on A4 or Letter, always at the same scale. The word finder gives each word's page, row and column, and the pages to print for each new stage.

`--turns` is the most page turns from the home page to any word. If the words need more, the program says how many. It exits with 1 if it refuses your input, and with 2 for a wrong command line or a file that it can't read or write.

**The words** are a spreadsheet, saved as CSV UTF-8. A run names any column that it ignores, in case its heading is misspelled.

    word,topic,stage,frequency,urgent,picture
    stop,,1,60,yes,✋
    want,,1,95,,🤲
    apple,Food,2,22,,🍎

| Column | What it holds |
|-|-|
| word | A word or a phrase |
| topic | Blank for a core word, which goes on the home page, or behind "More words" if that's full |
| stage | The stage that introduces it, from 1 |
| frequency | How often it's needed, as a whole number from 1, such as uses in a week |
| urgent | `yes` puts it on the same square of every page |
| picture | Optional. An emoji, or the name of a PNG, JPEG, GIF or WebP file in the folder that `--pictures` names |
| pin | Optional. The [square that you choose](#choosing-squares) for it |
| was | Optional. Its old spelling, if you're [rewording a square](#rewording-a-square) |

**The reach** is a drawing of the page, with spaces between the squares. 1 is the easiest to point at, 9 is the hardest, and x is out of reach. `#` starts a comment.

    x 3 3 4
    2 1 1 2

## Adding a word
Add a row to the list, and run the same command with the same `--out` folder.

    echo 'kite,Play,2,15,,🪁' >> tmp/words.csv
    tmp/boards tmp/words.csv example/reach.txt --turns 2 --out tmp/books

It prints:

    Kept 80 words in place from the last run
    stage-1.html: 19 words on 4 pages, within 1 turn
    stage-2.html: 47 words on 6 pages, within 1 turn
    stage-3.html: 81 words on 9 pages, within 2 turns
    word-finder.html: where each word is

Then print your pupil's book again. The file `layout.json` in that folder remembers every place, so new words only get free squares. A change that would move a taught word, such as giving it another topic, is refused.

Every word of the last run counts as taught, unless you say otherwise. If your pupil has only used stage 1, add `--taught 1`, and the later words are laid out afresh. A taught word that you put off to a later stage still keeps its place. `--taught 0` starts over, which is what you want while you're trying things out.

## Other changes
### Taking a word off
A list that has lost a taught word is refused, in case it's the wrong list. If you mean it, add `--drop`. The run names each such word and forgets its place, and another word may get its square. Once no row has a topic, its links' squares are free too, which can leave a gap in the page numbers.

### Rewording a square
Put the new spelling under `word`, and the old one under `was`.

    word,topic,stage,frequency,urgent,was
    Mummy,People,1,35,,Mum

The word keeps its page and square, and the run prints `Renamed: Mum to Mummy (People)`. You can clear the cell afterward, or leave it.

### Changing a picture
A link borrows its picture from a word behind it. Once a taught word is behind the link, it keeps to the same word, and the run tells you if its picture changes. Replacing a picture file's contents isn't reported, so give the new file another name if you want to be told.

## Choosing squares
To choose a square yourself, give a pin such as `R2C3`. It counts rows from the top and columns from the left, including any that are out of reach. A pinned square is blank until its word's stage, and the rest of the book goes around it.

| A pin on | Is for |
|-|-|
| a core word | the home page |
| an urgent word | every page |
| any other word | its topic's first page, or the home page if the book is a single board |
| a row with only a topic | the link to that topic's first page, on the home page |

A pin that can't be followed is refused with its line. So is one that would move a taught word, a link that leads to it or the way home from it, or take one of their squares. You can pin a taught word where it is, and it stays there if you take the pin off.

### Taking over a board that your pupil knows
Say that your pupil has these two pages:

    Home page              Food
    yes    no     Food     milk    juice   (home)
    want   stop            apple   stop

Draw the reach with the same rows and columns. The way home can't be pinned. It gets the hardest square that no urgent word has and no topic's word is pinned to, so mark its square as the hardest.

    1 2 9
    3 4 5

List each word and link that your pupil knows, pinned to where it is, with the words in stage 1. Leave the pins of new words blank.

    word,topic,stage,frequency,urgent,pin
    stop,,1,60,yes,R2C2
    yes,,1,85,,R1C1
    no,,1,85,,R1C2
    want,,1,95,,R2C1
    ,Food,,,,R1C3
    milk,Food,1,20,,R1C1
    juice,Food,1,30,,R1C2
    apple,Food,1,22,,R2C1
    ball,Play,2,25,,

Run it with a new `--out` folder, and `--turns 1` or more. It prints `Followed 8 pins`, and `stage-1.html` is the board that your pupil knows. For a single board with no links, use `--turns 0`.

## Rare cases
[NOTES.md](NOTES.md) has the finer rules, such as how ties are settled.

### A single board that grows
A topic's word that was taught on a single board can't keep its pin once the book has more pages. The refusal names it. Take its pin off, and it will stay where it is.

### Swapping or reusing a spelling
Two words can swap spellings, or pass them along a chain such as "Nan, was Mum" with "Mum, was Mummy". A `was` does nothing if the last run had the same word with the same `was`, so to swap back, first run the list with those cells blank.

Any other `was` that would move a taught spelling is refused, since it may be on the wrong row. To reuse a spelling on purpose, take two runs:
- To give "Mum" to a new word, first run "Nan, was Mum" with no row for Mum. Then add the new Mum.
- To give "Dad" to Mum's square, first take Dad's row off with `--drop`. Then change Mum's row to "Dad, was Mum".

### Putting back an older layout.json
Each layout is an *edition*. layout.json lists its own and the earlier ones, and each book names its edition in a line that isn't printed. If a book's edition isn't listed, the run is refused, whatever the files' dates are.

It's best to put the newer layout.json back. To go on from the older copy on purpose, move the `stage-N.html` files out of the folder, and run again. Any words that were added since are laid out afresh, so check the new books against your pupil's.

An older copy can't be noticed:
- if the newer books have gone, or the whole folder was put back with it.
- beside books from a version that had no editions, until one run has drawn them again.
- if you've since gone back, and made exactly the books that came before that copy. It then looks like the layout of a run that was cut short.

## How sure it is
The proofs are about the *layout*, which says where every word and link goes. It's saved as layout.json, and the books are drawn from it.

**Every run checks** its layout before it writes anything, and stops if that fails. That the planner's layouts always pass is only tested. It's proved that in each stage of a layout which passes:
- Whatever a square shows, it shows in every later stage, and nothing is out of reach.
- A word is shown from its stage on, never earlier, and in one place. An urgent word is on one square of every page.
- The links that are shown lead to every word within the limit on turns, and never to a missing page. Each page but the home page has a way home, always on the same square.
- Whatever is pinned is only shown on its page and square, taking a topic's first page to be its lowest-numbered one.

**It's proved of a run** that succeeds that it reports its changes, then saves one layout with exactly the words, reach and limit that it read, and then draws the books. That layout reads back the same, and no two links to its other pages get the same title. Unless you give `--taught 0`:
- A taught word that's still listed keeps its page, its square, the links that lead to it and the way home from it, even if you rename it.
- Without `--drop`, every taught word is still in the layout.
- A taught spelling that's still in its topic only changes square if one row renames its word and its own row renames another.
- A taught word's spelling can't leave one topic and be new in another in the same run, and nor can its urgency change that way. But changing its spelling too counts as taking one word off and adding another.
- Repeating a later run on the same files moves no word that it kept, or that's listed in a taught stage.
- The run only goes on from a layout that lists every edition which it found in the books.

The proofs would hold even if every run were refused, and don't rule out a crash or a hang. They trust a layout.json that passes the check, even one that you edited or an older copy that can't be noticed. They leave it to Stet's `unicode.name_key` which capitals count as the same. It takes ß for ss, and doesn't pair the Turkish ı with I, or i with İ.

**These are only tested:**
- The input files are read correctly, good input is accepted, and the refusals, their advice and the report are right.
- The books and the word finder show the layout, with the right titles and pictures, and no link before a word behind it.
- Apart from pins, what's needed more gets the easier free square on its page, and of two words that a run places in one topic, the rarer is never nearer. The total of page turns may not be the least possible.
- The order of the rows doesn't change a learned link's picture, except by settling a tie for a place.
- A book's edition is written and found again, and an older layout.json never lists a newer one.
- A refused run leaves the books alone, one that's cut short can be run again, two at once take turns, and none touches your other files.

Nothing tests how a browser breaks the pages when it prints, or how emoji look.

## For programmers
Start at `run` in `src/main.stet`, whose claims are about a whole run. `src/promises.stet` has those about one layout, and `src/rerun.stet` those about one run and the next. A module's tests are beside it, and `src/runs/` has the tests of whole runs, by subject. `sh .ci/run` proves and tests everything.
