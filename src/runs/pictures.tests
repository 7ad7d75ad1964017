// Picture files, and the pictures that links borrow.
import server/scenarios { CommandResult, main_host, read_file, run_command, write_file }
import /src/reading { Spot, gif_named }
import ./tool {
  afraid, angry, book_at, first_link, happy, headings, list, make, one_row, picture_changed,
  refused, report, run_on, with_tool,
}

test "a picture file is written once, in the books that show it" with scenarios {
  with_tool(() => {
    write_file("words.csv", list + "help,,2,1,yes,help.gif\n")
    write_file("art/help.gif", "GIF89a")
    expect run_command("words.csv reach.txt --turns 2 --out books --pictures art").exit_code == 0
    [first, _, last] = [1, 2, 3].map(stage => read_file("books/stage-{stage}.html") else "")
      else panic("there are three books")
    expect not first.contains("data:")
    expect last.count("<image href=\"data:image/gif;base64,R0lGODlh\"") == 1
    expect last.count("<use href=\"#picture-0\"") == 3
  })
}

test "a picture file is found by its exact name, whatever spaces it has" with scenarios {
  with_tool(() => {
    // A Mac puts a narrow space before the AM in a screenshot's name.
    name = each("my  cup.gif", "Screenshot at 9.41\u{202f}AM.gif")
    write_file("art/{name}", gif_named("right"))
    write_file("art/my cup.gif", gif_named("wrong"))
    _ = run_on(["cup,,1,1,, {name} "], "--turns 0 --pictures art")
    expect book_at(1, one_row).values() == ["cup GIF89a:right"]
  })
}

test "a picture that can't be used is refused" with scenarios {
  with_tool(() => {
    write_file("art/cup.svg", "<svg/>")
    write_file("words.csv", list + "cup,Food,1,1,,cup.svg\n")
    expect run_command(make)
      == refused("the picture for \"cup\", cup.svg, is a file. Name its folder with --pictures")
    expect run_command("{make} --pictures art")
      == refused("the picture for \"cup\", cup.svg, isn't a PNG, JPEG, GIF or WebP file")
    write_file("words.csv", list + "cup,Food,1,1,,../cup.png\n")
    expect run_command("{make} --pictures art")
      == refused("the picture for \"cup\", ../cup.png, has to be inside art")
    write_file("words.csv", list + "cup,Food,1,1,,cup.png\n")
    expect run_command("{make} --pictures art")
      == CommandResult { exit_code: 2, stderr: "boards: \"art/cup.png\": no such file or folder\n" }
  })
}

test "each square shows its own picture file, and a link shows its lender's" with scenarios {
  with_tool(() => {
    for name in ["cup", "hand", "jam", "people/mum"] {
      write_file("art/{name}.gif", gif_named(name))
    }

    rows: List<Text> = [
      "jam,Food,2,9,,jam.gif",
      "stop,,1,1,yes,hand.gif",
      "tea,Food,1,5,,cup.gif",
      "Mum,,1,2,,people/mum.gif",
      "drink,,2,1,,cup.gif",
    ]
    _ = run_on(rows, "--turns 1 --pictures art")
    first: List<(Spot, Text)> = [
      ((1, 1, 1), "stop GIF89a:hand"),
      ((1, 1, 2), "Food GIF89a:cup page 2"),
      ((1, 1, 3), "Mum GIF89a:people/mum"),
      ((2, 1, 1), "stop GIF89a:hand"),
      ((2, 1, 3), "tea GIF89a:cup"),
      ((2, 1, 4), "page 1"),
    ]
    expect book_at(1, one_row) == Map.of_pairs(first)
    expect book_at(2, one_row)
      == Map.of_pairs(first + [((1, 1, 4), "drink GIF89a:cup"), ((2, 1, 2), "jam GIF89a:jam")])
  })
}

test "a link's picture file is in a book that its word has been put off from" with scenarios {
  with_tool(() => {
    write_file("art/happy.gif", "GIF89a")
    _ = run_on(["happy,Feelings,1,5,,happy.gif", angry], "--turns 1 --pictures art")
    printed = run_on(["happy,Feelings,2,5,,happy.gif", angry], "--turns 1 --pictures art")
    expect not printed.contains(picture_changed)
    first = read_file("books/stage-1.html") else panic("there's a first book")
    expect first.count("<image href=\"data:image/gif;base64,R0lGODlh\"") == 1
    expect first.count("<use href=\"#picture-0\"") == 1
    expect first_link() == "Feelings GIF89a page 2"
  })
}

test "a link keeps to the word that it borrowed from, and a change is reported" with scenarios {
  with_tool(() => {
    kept_two = "Kept 2 words in place from the last run"
    two_words = "stage-1.html: 2 words on 2 pages, within 1 turn"
    expect run_on([happy, angry], "--turns 1") == report([two_words])
    expect first_link() == "Feelings 😀 page 2"
    expect run_on([afraid, angry, happy], "--turns 1")
      == report([kept_two, "stage-1.html: 3 words on 2 pages, within 1 turn"])
    expect first_link() == "Feelings 😀 page 2"
    expect run_on([afraid, angry], "--turns 1 --drop")
      == report([kept_two, "No longer in the books: happy (Feelings)", picture_changed, two_words])
    expect first_link() == "Feelings 😨 page 2"
    expect run_on([angry, "afraid,Feelings,1,9,,😱"], "--turns 1")
      == report([kept_two, picture_changed, two_words])
    expect first_link() == "Feelings 😱 page 2"
    expect run_on([angry, afraid], "--turns 1 --taught 0") == report([two_words])
    expect first_link() == "Feelings 😠 page 2"
  })
}

test "a link that has to choose again keeps its picture, if one of its earliest words has that"
    with scenarios {
  with_tool(() => {
    glad = "glad,Feelings,1,5,,😀"
    _ = run_on([happy, angry], "--turns 1")
    rows: List<Text> = each([glad, angry], [angry, glad])
    expect not run_on(rows, "--turns 1 --drop").contains(picture_changed)
    expect first_link() == "Feelings 😀 page 2"

    // It now borrows from glad, and so follows that word.
    _ = run_on([angry, "glad,Feelings,1,5,,😊"], "--turns 1")
    expect first_link() == "Feelings 😊 page 2"
    expect run_on(["merry,Feelings,2,5,,😊", angry], "--turns 1 --drop").contains(picture_changed)
    expect first_link() == "Feelings 😠 page 2"
  })
}

test "a link goes on borrowing from a renamed word, even one that's freed" with scenarios {
  with_tool(() => {
    _ = run_on(["happy,Feelings,2,5,,😀", "angry,Feelings,2,4,,😠"], "--turns 1")
    _ = run_on(["happy,Feelings,2,5,,😀", angry], "--turns 1")
    printed = run_on([angry, "glad,Feelings,2,5,,😀,,happy"], "--turns 1 --taught {each(1, 2)}")
    expect first_link() == "Feelings 😀 page 2" and not printed.contains(picture_changed)
  })
}

test "a picture that's lost or gained is reported" with scenarios {
  with_tool(() => {
    _ = run_on([happy], "--turns 1")
    expect run_on(["happy,Feelings,1,5,,"], "--turns 1").contains(picture_changed)
    expect first_link() == "Feelings page 2"
    expect run_on([angry, happy], "--turns 1").contains(picture_changed)
    expect first_link() == "Feelings 😠 page 2"
  })
}

test "a changed picture is reported even if the run is cut short" with scenarios {
  with_tool(() => {
    _ = run_on([happy, angry], "--turns 1")
    write_file("words.csv", headings + angry)
    main_host().edit_disk(disk => { disk.denied = ["books/word-finder.html"] })
    stopped = run_command("{make} --drop")
    expect stopped.exit_code == 2 and first_link() == "Feelings 😠 page 2"
    main_host().edit_disk(disk => { disk.denied = [] })
    expect (stopped.stdout + run_on([angry], "--turns 1 --drop")).count(
      "No longer in the books: happy (Feelings)\n{picture_changed}\n"
    ) == 1
  })
}

test "sorting the rows doesn't push an untaught lender from behind its link" with scenarios {
  with_tool(() => {
    // These tie, and the page behind the link has room for angry and two of them.
    tied: List<Text> = ["happy,Feelings,2,1,,😀", "sad,Feelings,2,1,,😢", "tired,Feelings,2,1,,😴"]
    _ = run_on(tied + ["angry,Feelings,2,4,,😠"], "--turns 1")
    _ = run_on(tied + [angry], "--turns 1")
    for rows in [tied, tied.reversed(), tied.reversed()] {
      printed = run_on(rows + [angry], "--turns 1 --taught 1")
      expect first_link() == "Feelings 😀 page 2"
      expect not printed.contains(picture_changed)
    }
  })
}

test "sorting the rows doesn't give a picture to a link that was learned without one"
    with scenarios {
  with_tool(() => {
    // These tie, and the page behind the link has room for cross and two of them.
    tied: List<Text> = ["sad,Feelings,2,1,,", "tired,Feelings,2,1,,", "happy,Feelings,2,1,,😀"]
    _ = run_on(tied + ["cross,Feelings,1,4,,"], "--turns 1")
    for rows in [tied, tied.reversed(), tied.reversed()] {
      printed = run_on(rows + ["cross,Feelings,2,4,,"], "--turns 1 --taught 1")
      expect book_at(2, one_row).get((1, 1, 1)) == "Feelings page 2"
      expect not printed.contains(picture_changed)
    }
  })
}
