# Communication boards that grow

`boards` makes printable word boards for a pupil who speaks by pointing. It lays out the final book first, and then writes a book for each teaching stage with the later words left blank, so a word that's been learned never moves. It also writes a word finder for adults.

    stet build -o tmp/boards
    tmp/boards example/words.csv example/reach.txt --turns 2 --out tmp/books

`--turns` is the most page turns from the home page to any word. If the words need more, it says how many. Open `stage-1.html` and the others in a browser, and print them in landscape on A4 or Letter, always at the same scale. `word-finder.html` has each word's page, row and column, and the pages to print for each new stage.

## What the teacher supplies
**The words** are a spreadsheet, saved as CSV UTF-8. Other columns are ignored, and the run first names each one that has a heading, in case it's misspelled, as in `Ignored column: pins`.

    word,topic,stage,frequency,urgent,picture
    stop,,1,60,yes,✋
    want,,1,95,,🤲
    apple,Food,2,22,,🍎

| Column | What it holds |
|-|-|
| word | A word or a phrase |
| topic | Blank for a core word, which goes on the home page, or behind "More words" if that's full |
| stage | The stage that introduces it, from 1 |
| frequency | How often it's needed, as a whole number from 1, such as uses in a week |
| urgent | `yes` puts it on the same square of every page |
| picture | Optional. An emoji, or the name of a PNG, JPEG, GIF or WebP file in the folder that `--pictures` names |
| pin | Optional. A square, such as `R2C3` for row 2, column 3. Blank leaves the choice to the program |
| was | Optional. The word's old spelling, if you're [rewording a square](#rewording-a-square) |

**The reach** is a drawing of the page, with spaces between the squares. 1 is the easiest to point at, 9 is the hardest, and x is out of reach. `#` starts a comment.

    x 3 3 4
    2 1 1 2

## Choosing squares
A pin counts rows from the top and columns from the left, including any that are out of reach, as the word finder does. A pinned square is blank until its word's stage, and the rest of the book goes around it.

| A pin on | Is for |
|-|-|
| a core word | the home page |
| an urgent word | every page |
| any other word | its topic's first page, which has the topic's name. If the book is a single board, that's the home page |
| a row with only a topic | the link to that topic's first page, on the home page |

A pin that can't be followed is refused with its line, as when two want one square of one page.

### Taking over a board that your pupil knows
Say that the pupil has these two pages:

    Home page              Food
    yes    no     Food     milk    juice   (home)
    want   stop            apple   stop

Draw the reach with the same rows and columns. The way home can't be pinned. It gets the hardest square that no urgent word has and no topic's word is pinned to, so mark its square as the hardest.

    1 2 9
    3 4 5

List each word and link that the pupil knows, pinned to where it is, with the words in stage 1. Leave the pins of new words blank.

    word,topic,stage,frequency,urgent,pin
    stop,,1,60,yes,R2C2
    yes,,1,85,,R1C1
    no,,1,85,,R1C2
    want,,1,95,,R2C1
    ,Food,,,,R1C3
    milk,Food,1,20,,R1C1
    juice,Food,1,30,,R1C2
    apple,Food,1,22,,R2C1
    ball,Play,2,25,,

Run it with a new `--out` folder, and `--turns 1` or more. It prints `Followed 8 pins`, and `stage-1.html` is the board that the pupil knows. For a single board with no links, use `--turns 0`.

## Changing the list later
Run it again with the same `--out` folder. The file `layout.json` there remembers every place, so new words only get squares that are free, and a change that would move a word is refused. Then print the pupil's book again.

A list that would take a taught word out of the books is refused too, in case it's the wrong list. If you mean it, add `--drop`. Each such word is then reported, its place is forgotten, and its square may go to another word.

    No longer in the books: orange (Food)

Once no row has a topic, its links' squares are free too, so you can swap one topic for another. That can leave a gap in the page numbers.

If only some stages have been taught, say so, and the later words are laid out afresh around them, or taken off with no need for `--drop`. A word counts by the earliest stage that it has had since it was last laid out afresh, so a taught word that you put off keeps its place, and is shown from its new stage. `--taught 0` starts over, for pictures too, which is what you want while you're still trying things out.

    tmp/boards example/words.csv example/reach.txt --turns 2 --out tmp/books --taught 1

A taught word may be pinned to the place that it has, and stays there if you take its pin off. A pin that would move it, a link that leads to it or the way home from it, or take one of their squares, is refused, even with `--drop`. A word that `--taught` frees follows its new pin, and a square that `--drop` frees can be pinned in the same run. A link with no kept word behind it gives way to a pin, and can be pinned elsewhere.

A topic's word that was taught on a single board can't keep its pin once the book has more pages, since the pin then means the topic's page. The refusal names it. Take its pin off, and it will stay where it is.

A link borrows the picture of the first-listed word that has one, among those of the earliest stage behind it. Once a kept word is behind the link, it goes on borrowing from the same word, and follows if you give that word another picture. It only chooses again if that word is no longer behind it or has no picture, or if the link had none. If any of the words that it then chooses among has the picture that it had, it borrows from the first-listed of those. When such a link gains or loses a picture, or gets another emoji or file name, the run tells you:

    The picture on the link to page 2 has changed

**Replacing a picture file's contents isn't reported,** since a picture is known by its emoji or its file name. The books just show the new one. To be told, give the new file another name.

The exit code is 1 if the input is refused, and 2 for a wrong command line or a file that can't be read or written.

### Putting back an older layout.json
Each layout is an *edition*. layout.json lists its own and the earlier ones, and each book names the one that it was drawn from, in a line that isn't printed. If a book's edition isn't listed, the run is refused, whatever the files' dates are:

    layout.json in books is older than the books, so words could move. To start over, use --taught 0

It's best to put the newer layout.json back. To go on from the older copy on purpose, move the `stage-N.html` files out of the folder, and run again. Words then have the places that the copy gives them, and any that were added since are laid out afresh, so check the new books against the pupil's.

An older copy can't be noticed:
- if the newer books have gone, or the whole folder was put back with it. The program knows nothing of what you've printed.
- beside books from a version that had no editions, until one run has drawn them again.
- if you've since gone back, and made exactly the books that came before that copy. It then looks like the layout of a run that was cut short.

### Rewording a square
Put the new spelling under `word`, and the old one, in any capitals, under `was`.

    word,topic,stage,frequency,urgent,was
    Mummy,People,1,35,,Mum

It's then the same word as in the last run. It keeps its page and square, and needs no `--drop`. The books and the word finder show the new spelling, and the run tells you:

    Renamed: Mum to Mummy (People)

- The old spelling is looked for in the row's own topic, or among the urgent words if the row is urgent. If it isn't there, or there was no last run, the cell does nothing.
- You can clear the cell afterward, or leave it. It does nothing if the last run had the same word with the same `was`, so two words that swap spellings don't swap back. To swap them back, first run the list once with those cells blank.
- If such a cell is on a kept word's row, and the last run had another word there with that spelling, the run says so, as in `Not renamed, as the last run had the same was: no to yes (no topic)`.
- A word that `--taught` frees is laid out afresh, and isn't reported.
- Two rows that would look for the same old word are refused, and so is a link's row with a `was`.

A `was` on the wrong row could move a taught word. So while a taught word's spelling is still on a row of its topic, the run is refused, even with `--drop`, if another row renames that word and its own row renames none, or if its own row renames another word and no row renames it.

    renaming Mum to Nan (People) would move a taught word. Check its was cell

Swaps work, and so do chains such as "Nan, was Mum" with "Mum, was Mummy". To reuse a spelling on purpose in any other way, take two runs:
- **For a new word.** First run "Nan, was Mum" with no row for Mum. Then add the new Mum, and run again.
- **For another word that's in the books.** First take Dad's row off, and run with `--drop`. Then change Mum's row to "Dad, was Mum", and run again.

## How sure it is
A *layout* says where every word and link goes. It's saved as layout.json, and the books are drawn from it.

### Checked on every run
Each layout has to pass a check before anything is written. That the planner's layouts always pass is only tested, and the run would stop if one didn't. The last run's layout has to pass it too, or layout.json is called damaged.

It's **proved** that in each stage of a layout which passes:
- Whatever a square shows, it shows in every later stage.
- A word is shown from its stage on, never earlier, and in one place. An urgent word is on one square of every page. No word is there twice in one topic.
- The links that are shown lead to every word within the limit on turns. None leads to a missing page.
- Each page but the home page has a way home, always on the same square. No page has two links to it.
- Nothing is on a square that's out of reach.

The check also sees that a link only borrows its picture from a word that's behind it.

The layout is also checked against every pin. It's **proved** that a run only saves one that passes, and that each of its books which shows a pinned word or link has it on that page and square. The proof takes a topic's first page to be its lowest-numbered one. That this page gets the topic's name is only tested.

It's also **proved** that no two links to a layout's other pages are given the same title, whatever the capitals. Which number a title gets, and that it's printed on the link, are only tested.

### Proved of the command
- A run that succeeds saves one layout, in the `--out` folder. It has exactly the words, the reach and the limit on turns that were read.
- A run reports its changes first, then saves the layout, and only then draws the books from it.
- Unless it's given `--taught 0`, a run only goes on from a layout that lists every edition which it found in the books. The layout that any run saves lists them all too.
- A saved layout reads back the same, and isn't called damaged. A run only counts as the first if layout.json is missing, or with `--taught 0`.

In the rules below, every word of the last run counts as taught, unless `--taught` frees it. `--taught 0` frees them all.
- A taught word that's still listed keeps its page, its square, the links that lead to it and the way home from it, on a grid of the same size. That holds whichever topics come and go, and whatever is pinned.
- A taught word that you rename has the page and square that it had under its old spelling. If another row then has the old spelling, that's a different word.
- A taught spelling that's still in its topic only changes square if one row renames its word and its own row renames another.
- Without `--drop`, every taught word is still in the layout, under its old spelling or its new one.
- A taught word's spelling can't leave one topic and be new in another in the same run, and nor can its urgency change that way. But if you change its topic and its spelling together, it counts as one word taken off and another added, even with a `was`.
- If you repeat a later run on the same files, no word moves that it kept, or that the list has in a taught stage, whatever is under `was`.

A `was` only counts as renaming if the last run didn't have the same word with the same `was`.

The claims are in `src/promises.stet`, `src/rerun.stet`, `src/renaming.stet`, `src/shelf.stet`, `src/signs.stet` and `run` in `src/main.stet`.

### Where the proofs stop
- They're about the layout. They start from the words, the pins and the reach as they were read, and end before the books are drawn, written or removed.
- They'd all hold if every run were refused. That good input is accepted is only tested.
- They start from what layout.json holds. If you edit it, or put back an older copy that [can't be noticed](#putting-back-an-older-layoutjson), and it still passes the check, the next run keeps to that one without warning.
- They don't show that a run can't crash or hang. In particular, the proof of reading back assumes that the check finishes.
- Which capitals count as the same is left to Stet's `unicode.name_key`. It takes ß for ss, and doesn't pair the Turkish ı with I, or i with İ.

### Only tested
- Reading the two input files. It's proved only that a list which is accepted has no word twice in one topic, and no two rows that look for the same old word.
- That the books and the word finder show the layout. The tests read back where each square is printed and which picture it shows, and follow the links and the finder's directions. They do so for every stage, also after later runs in which the list was edited.
- Apart from what's pinned, that what's needed more has the easier of the free squares on its page, and that of two words which a run places in one topic, the rarer is never fewer turns away. The total of page turns is kept low, but may not be the least possible.
- That a first run only refuses words which can't fit around the pins with each topic on its own pages, that the turns it suggests are enough, and that a command which has worked can be repeated.
- That the squares of a topic that has gone are free for new words and links.
- That a `was` is only refused where it would move a taught word, and which one is named.
- Which pins are refused and with what advice, that a link with no kept word behind it gives way, and which squares the unpinned urgent words and the way home get.
- That a link isn't printed before any word behind it.
- Which word a link borrows its picture from. That includes keeping its picture whatever the order of the rows (unless they settle a tie for a place), when the word is renamed, and in folders that an older version made.
- Writing each book's edition and finding it again, and that an older layout.json never lists a newer edition. An edition's name is 64 bits of a hash.
- What the report says.
- That writing the books, and removing old ones, leaves layout.json and your other files alone.
- That a refused run leaves the books as they were, that one which is cut short can be run again, and that two at once take turns.

### Not tested
How a browser breaks the pages when it prints, and how emoji look, which depends on the computer's fonts.
