# Reviews

## 2027-01-09, at e5be21b
**No bug found.**

### What I tried, all through the built program
- Over 100,000 accepted runs, and many refused ones, in generated histories of up to 12 edits to one folder. They mixed renames, swaps, stale `was` cells, pins, topics that come and go, new reaches, `--turns`, `--taught` and `--drop`. A separate script read the books and the word finder back, and checked places, links, colors, pins, the way home, the report, the advice on turns and pins, and repeating each command.
- "Pages to print" against the sheets that really differ, on 300 generated lists, and the README's example of taking over a board.
- Odd text: stray quotes, semicolons, tabs, a byte order mark, cells of several lines, markup, control characters, near-identical spellings, topics called "Home page" and "More words", and the largest stage.
- Files: a list or layout.json cut short, a missing layout.json, links, pipes, one folder of books inside another, six runs at once, a full disk for the report, and a 30 MB picture.
- Size: 50,000 words, 20,000 topics, 200 stages, grids from 1 by 2 to 60 by 60, and `--turns 255`. None took over about 3 seconds.

There's no browser here, so I didn't see a book on screen or on paper.

### For the owner to decide
README.md or NOTES.md names each of these. I saw each one, and each could hurt a pupil or a teacher. The worst is first.

1. **Swapping two spellings back does nothing, and doesn't say so.** Teach "yes" 👍 at R1C1 and "no" 👎 at R1C2. Swap the spellings with `was`, leaving the pictures. Then swap them back the same way: "yes, was no" 👍 and "no, was yes" 👎. The run prints only "Kept 2 words in place", but R1C1 is now "no" 👎 and R1C2 is "yes" 👍, so the pictures that the pupil knows have traded squares. The ticket says that a renamed word has the square of its old spelling. Should a run say when it passes over a `was` whose old spelling is in the books? This is the first open question in NOTES.md.
2. **An older layout.json beside newer books moves taught words, with no warning.** Run "yes", and copy layout.json. Add "no", which gets R1C2. Put the copy back, as a backup or a synced folder might, and add a more frequent "go". The run succeeds, "go" has R1C2, and "no" is at R2C1. The only sign is "Kept 1 word". Should books that are newer than layout.json be refused, as books without it are?
3. **A frequent core word can be a turn away for the sake of rare topics.** On a 2 by 2 grid with `--turns 2`, list want (95), more (90), yes (85), and topics A and B with four words of frequency 1 each. Both topics get links on the home page, and "more" and "yes" go behind "More words". "More" could have stayed on the home page, with two links to B behind "More words". Is one link for a topic worth that?
4. **A learned link's title can change, and pass to another link, unreported.** Teach five Food words on a 2 by 2 grid with `--turns 1`, which gives links Food and Food 2. Add a topic "Food 2". The learned link is now "Food 3", and "Food 2" leads to the new topic. Should that be reported, as a change of picture is?
5. **Some languages' capitals are misjudged.** German "Maße" and "Masse" are refused as one word twice in a topic. A Turkish `was` of "IŞIK" doesn't find "ışık", so the run asks for `--drop`, which would lose its square.

### What's called proved
- README.md said it's proved of a run that the way home from a taught word stays where it was. That line fell out of `has_same_way_to` in src/rerun.stet in ed06549, whose message doesn't mention it. Its comment still promises it. `kept.keep` and `planner.lay_out` each still claim their half, and the way home never moved in my runs. In a scratch copy I put back `and (page == 0 or later.plan.home_square == earlier.plan.home_square)`, and `kept_words_stay` and `run` both proved with no other change. Until that's done here, README.md says just what's claimed.

## 2027-01-09, second review, at ee6e191
**One bug found, a mild one.** No taught word moved in any run.

### Bug: the order of the rows can decide whether a learned link's picture changes
NOTES.md rules that out in rule 10, and in "The order of the rows may decide what a link's picture changes to, but never that it changes", which are the owner's words. So the same rows in either order should both change the picture, or both leave it. It shows in two ways. Each has the reach `1 2 3`, `--turns 1` and the headings `word,topic,stage,frequency,urgent,picture`. Try each order on its own copy of the first run's folder.

**a. The link loses the picture that the pupil knows.** Run the first list. Then replace "happy" with "glad", with the same picture and no `was`, and add `--drop`.

    First run               One order               The other
    happy,Feelings,1,5,,😀   glad,Feelings,1,5,,😀    angry,Feelings,1,4,,😠
    angry,Feelings,1,4,,😠   angry,Feelings,1,4,,😠   glad,Feelings,1,5,,😀

In one order the Feelings link stays 😀. In the other it becomes 😠, and the run prints "The picture on the link to page 2 has changed".

**b. The link gains a picture.** Two new words tie for the last square behind it. No flag is needed.

    First run         One order           The other
    milk,Food,1,9,,   milk,Food,1,9,,     milk,Food,1,9,,
                      apple,Food,1,5,,🍎   rice,Food,1,5,,
                      rice,Food,1,5,,     apple,Food,1,5,,🍎

In one order the Food link gains 🍎, and that's reported. In the other it stays without a picture.

Both need another edit in the same run, and sorting alone never changed a picture. Both also follow other written rules: the first-listed word lends (a), and ties go by row (b). So the owner may prefer to narrow rule 10. Case b was named in an open question that the owner settled "as built" (0d96516), but the answer says "never", and NOTES.md has had no such exception since b35c856. Case a wasn't named there.

### What I tried, where the first review didn't
- About 580,000 generated runs that compared a list with its shuffled rows, with renames, pins, `--taught` and `--drop`. They found only the bug above, and the rare change of picture on a repeated command that NOTES.md allows.
- About 320,000 runs on whether more frequent words get easier and nearer squares in later runs, and whether more turns or `--taught` can get an accepted list refused. Only a pin from a single board did, as README.md says.
- Older versions, built from the history. Lists with no `was` gave the same books as 7d6e5c1, and lists with no pins the same as 6ee1afe, in about 35,000 comparisons each. Folders from five versions, back to 874c59e, kept every square's word and picture.
- A kill and three disk errors at each file call of a run that renames, drops and removes a book, 732 cases in all. No change was saved unreported, and running again always gave the right books.
- 6,000 lists from a CSV writer, with commas, semicolons or tabs, and cells full of punctuation. None was misread. Five were refused, each with line breaks, quotes and other separators inside its cells.
- Picture files in subfolders, behind links, missing, empty and cut short, and 150 photos of 3 MB (5 seconds, 2 GB of memory, and a book of 600 MB). Odd spellings of the folders' paths.
- Sheets drawn with librsvg, on grids of 1 by 2, 4 by 6 and 9 by 16. The squares, links and picture files look right. There's still no browser or emoji font here, so printing and most emoji are untried.

### For the owner to decide
These are beside the first review's five, which are still open.

1. **A misspelled optional heading is ignored without a word.** README.md says that other columns are ignored. Under `word,topic,stage,frequency,urgent,pictures,pins`, on the reach `1 2 3`, the rows `yes,,1,1,,👍,R1C1` and `no,,1,9,,👎,R1C2` give a board with "no" at R1C1, "yes" at R1C2 and no pictures. The only sign is that "Followed 2 pins" is missing. A teacher who is taking over a known board would get another one. Should a run name the columns that it ignores?
2. **On a single board, the word finder can't tell namesakes apart.** With "orange" in both Food and Colors and `--turns 0`, its two rows differ only in their squares, since it gives no topic and there are no links.

### Small things that I don't count as bugs
- A PNG that's cut off after 20 bytes is accepted with no warning.
- `--out books/.` is refused as an invalid path, though `--out .` and `--out books/` work.
- If the closing summary can't be printed, as with `> /dev/full` on a first run, the exit code is 101, where README.md would suggest 2. The books are written.
- Wide Cyrillic words, such as "шишка", touch their square's outline. A "!" after Hebrew is drawn on the wrong side.
