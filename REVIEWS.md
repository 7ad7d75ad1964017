# Reviews

## 2027-01-09, at e5be21b
**No bug found.**

### What I tried, all through the built program
- Over 100,000 accepted runs, and many refused ones, in generated histories of up to 12 edits to one folder. They mixed renames, swaps, stale `was` cells, pins, topics that come and go, new reaches, `--turns`, `--taught` and `--drop`. A separate script read the books and the word finder back, and checked places, links, colors, pins, the way home, the report, the advice on turns and pins, and repeating each command.
- "Pages to print" against the sheets that really differ, on 300 generated lists, and the README's example of taking over a board.
- Odd text: stray quotes, semicolons, tabs, a byte order mark, cells of several lines, markup, control characters, near-identical spellings, topics called "Home page" and "More words", and the largest stage.
- Files: a list or layout.json cut short, a missing layout.json, links, pipes, one folder of books inside another, six runs at once, a full disk for the report, and a 30 MB picture.
- Size: 50,000 words, 20,000 topics, 200 stages, grids from 1 by 2 to 60 by 60, and `--turns 255`. None took over about 3 seconds.

There's no browser here, so I didn't see a book on screen or on paper.

### For the owner to decide
README.md or NOTES.md names each of these. I saw each one, and each could hurt a pupil or a teacher. The worst is first.

1. **Swapping two spellings back does nothing, and doesn't say so.** Teach "yes" 👍 at R1C1 and "no" 👎 at R1C2. Swap the spellings with `was`, leaving the pictures. Then swap them back the same way: "yes, was no" 👍 and "no, was yes" 👎. The run prints only "Kept 2 words in place", but R1C1 is now "no" 👎 and R1C2 is "yes" 👍, so the pictures that the pupil knows have traded squares. The ticket says that a renamed word has the square of its old spelling. Should a run say when it passes over a `was` whose old spelling is in the books? This is the first open question in NOTES.md.
2. **An older layout.json beside newer books moves taught words, with no warning.** Run "yes", and copy layout.json. Add "no", which gets R1C2. Put the copy back, as a backup or a synced folder might, and add a more frequent "go". The run succeeds, "go" has R1C2, and "no" is at R2C1. The only sign is "Kept 1 word". Should books that are newer than layout.json be refused, as books without it are?
3. **A frequent core word can be a turn away for the sake of rare topics.** On a 2 by 2 grid with `--turns 2`, list want (95), more (90), yes (85), and topics A and B with four words of frequency 1 each. Both topics get links on the home page, and "more" and "yes" go behind "More words". "More" could have stayed on the home page, with two links to B behind "More words". Is one link for a topic worth that?
4. **A learned link's title can change, and pass to another link, unreported.** Teach five Food words on a 2 by 2 grid with `--turns 1`, which gives links Food and Food 2. Add a topic "Food 2". The learned link is now "Food 3", and "Food 2" leads to the new topic. Should that be reported, as a change of picture is?
5. **Some languages' capitals are misjudged.** German "Maße" and "Masse" are refused as one word twice in a topic. A Turkish `was` of "IŞIK" doesn't find "ışık", so the run asks for `--drop`, which would lose its square.

### What's called proved
- README.md said it's proved of a run that the way home from a taught word stays where it was. That line fell out of `has_same_way_to` in src/rerun.stet in ed06549, whose message doesn't mention it. Its comment still promises it. `kept.keep` and `planner.lay_out` each still claim their half, and the way home never moved in my runs. In a scratch copy I put back `and (page == 0 or later.plan.home_square == earlier.plan.home_square)`, and `kept_words_stay` and `run` both proved with no other change. Until that's done here, README.md says just what's claimed.
