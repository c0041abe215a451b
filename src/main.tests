// These tests run the real main on a simulated machine.
import csv
import tasks
import server/scenarios {
  HostProcess, becomes_true, read_file, remove_file, run_command, start_command, write_file,
}
import ./fixtures { sample_commentary, sample_list, sample_texts, sermon }

const prose = "We are told in Jo. 1:3, and in the next verse,\nand long before in Gen. 1:1.\n"
const arguments = "in/prose --texts in/texts --abbreviations in/list --out out"

fn with_files(scene: fn()) {
  scenarios.run(
    main,
    autostart: false,
    files: [("in/prose", prose), ("in/texts", sample_texts), ("in/list", sample_list)],
    scene,
  )
}

fn shown(program: HostProcess) -> Text {
  var pane = tui.Pane.new(80, 24, 0)
  _ = pane.push(program.terminal_output().bytes)
  pane.frame(0).text()
}

// Types the keys, and waits for the screen to show the text.
fn press(program: HostProcess, keys: Str, expected: Str) {
  program.type_text(keys)
  expect becomes_true(5s, () => shown(program).contains(expected))
}

fn refusal(command: Str = arguments) -> Text {
  ended = run_command(command)
  expect ended.exit_code == 1
  ended.stderr
}

fn start(command: Str = arguments) -> HostProcess {
  program = start_command(command, has_terminal: true)
  press(program, "", "citations")
  program
}

fn sitting(keys: Str, command: Str = arguments) {
  program = start(command)
  program.type_text("{keys}q")
  expect program.wait_for_exit(5s) == 0
}

// The passages in the file of links.
fn linked() -> Text {
  links = read_file("out/links.csv") else return "no file"
  csv.rows(links, ',')[1..].map(row => row[4]).join("; ")
}

fn files_in_out() -> Map<Text, List<u8>> {
  var found = Map<Text, List<u8>>()
  scenarios.main_host().edit_disk(disk => {
    for path, contents in disk.files {
      if path.starts_with("out/") { found[path] = contents }
    }
  })

  found
}

// Starting and quitting.

test "q quits, and Ctrl-C isn't a success" with scenarios {
  (key, code) = each(("q", 0), ("\x03", 130))
  with_files(() => {
    program = start_command(arguments, has_terminal: true)
    press(program, "\r", "1 linked")
    program.type_text(key)
    expect program.wait_for_exit(5s) == code
  })
}

test "an input that can't be used is named" with scenarios {
  with_files(() => {
    expect refusal().contains("can't use the terminal")
    expect refusal("{arguments} --texts lost").contains("no such file")
    expect refusal("{arguments} --texts in/texts").contains("line 2: that verse was already given")
    write_file("in/prose", each("", "* * *\n"))
    expect refusal().contains("found no citations")
    write_file("in/list", "Jo. John")
    expect refusal().contains("line 1: expected a line such as")
  })
}

test "a wrong or missing option is named, and no folder is made" with scenarios {
  (command, option) = each(
    ("{arguments} --banana", "--banana"),
    ("{arguments.replace(" --texts in/texts", "")}", "--texts"),
  )
  with_files(() => {
    ended = run_command(command)
    expect ended.exit_code == 2 and ended.stderr.contains(option)
    scenarios.main_host()
      .edit_disk(disk => { expect disk.is_folder("in") and not disk.is_folder("out") })
  })
}

// Deciding, in one sitting or several.

// This is the example in README.md.
test "correcting the sample's Jo. 1:3 reopens the three citations that follow it" with scenarios {
  with_files(() => {
    write_file("in/prose", sample_commentary)
    program = start()
    press(program, "\r".repeat(10) + "\x1b[D".repeat(4) + "2\r", "That reopened 3 later citations.")
    program.type_text("q")
    expect program.wait_for_exit(5s) == 0
    expect shown(program).contains("19 citations: 7 linked, 12 waiting (3 reopened)")
    expect read_file("out/links.csv") == """
      line,start_byte,end_byte,citation,passage,book,chapter,verse,last_chapter,last_verse
      3,101,110,Gen. i. 3,Genesis 1:3,Genesis,1,3,1,3
      4,116,130,the next verse,Genesis 1:4,Genesis,1,4,1,4
      6,301,308,Jo. 1:1,John 1:1,John,1,1,1,1
      7,315,332,in the same place,John 1:1,John,1,1,1,1
      7,405,413,Gen. 1:5,Genesis 1:5,Genesis,1,5,1,5
      8,466,473,verse 4,John 1:4,John,1,4,1,4
      10,566,573,Jo. 1:3,Joel 1:3,Joel,1,3,1,3

      """
    expect read_file("out/index.txt") == """
      Genesis
        1:3
          line 3: Gen. i. 3
        1:4
          line 4: the next verse
        1:5
          line 7: Gen. 1:5

      Joel
        1:3
          line 10: Jo. 1:3

      John
        1:1
          line 6: Jo. 1:1
          line 7: in the same place
        1:4
          line 8: verse 4

      """
  })
}

test "several files of texts are one library, with its books in the order they were read"
    with scenarios {
  with_files(() => {
    write_file("in/prose", "See Gen. 1:1 and John 1:1, and the next verse.")
    write_file("in/texts", "John 1:2\tThe same\nGenesis 1:1\tIn the beginning God\n")
    write_file("in/more", "John 1:1\tIn the beginning was\n")
    sitting("\r\r\r", "{arguments} --texts in/more")
    expect linked() == "Genesis 1:1; John 1:1; John 1:2"
    expect read_file("out/index.txt") == """
      John
        1:1
          line 1: John 1:1
        1:2
          line 1: the next verse

      Genesis
        1:1
          line 1: Gen. 1:1

      """
  })
}

test "a correction in a later sitting revises the results, and the inputs never change"
    with scenarios {
  with_files(() => {
    sitting("\r\r\r")
    expect linked() == "John 1:3; John 1:4; Genesis 1:1"
    sitting("2\r")
    expect linked() == "Joel 1:3; Genesis 1:1"
    sitting("\r")
    expect linked() == "Joel 1:3; Joel 1:4; Genesis 1:1"
    expect read_file("out/index.txt") is some(index)
      and index.ends_with("  1:4\n    line 1: the next verse\n")
    expect read_file("in/prose") == prose
      and read_file("in/texts") == sample_texts
      and read_file("in/list") == sample_list
  })
}

test "a correction brings back what an earlier sitting set outside the texts" with scenarios {
  with_files(() => {
    write_file("in/prose", "See Jo. 1:9 for this, and ibid. for that, and the next verse.")
    sitting("ooo")
    sitting("eJoel 1:3\r")
    expect linked() == "Joel 1:3"

    program = start()
    for part in ["(2 reopened)", "! the next verse → Joel 1:4", "This one was outside the texts."] {
      press(program, "", part)
    }
  })
}

test "what X dismissed is saved as ordinary dismissals, and its wording isn't" with scenarios {
  with_files(() => {
    write_file("in/prose", sermon)
    sitting("g5\rX")
    write_file("in/prose", "{sermon}\nPsalm 23\n")

    program = start()
    press(program, "g13\r", "Citation 8 of 8")
    for part in ["0 linked, 5 waiting", "× PSALM 23", "× Psalm 23", "× Psalm  23", "· Psalm 23 →"] {
      expect shown(program).contains(part)
    }

    press(program, "g5\rr", "0 linked, 6 waiting")
    expect shown(program).contains("× PSALM 23") and shown(program).contains("× Psalm  23")
    expect not shown(program).contains("× Psalm 23")
  })
}

test "a marked back reference stays in its chain in a later sitting" with scenarios {
  with_files(() => {
    write_file("in/prose", "See Jo. 1:1, then the fourth verse, and the next verse.")
    sitting("m/the fourth verse\r\rverse 4\r\r\r\r")
    expect linked() == "John 1:1; John 1:4; John 1:5"
    sitting("2\r")
    expect linked() == "Joel 1:1"
    sitting("\r\r")
    expect linked() == "Joel 1:1; Joel 1:4; Joel 1:5"
  })
}

test "a commentary with no citations opens on the page, and its marks are saved" with scenarios {
  sentence = "As it is written in the Shepherd Psalm and so we all believe."
  (david, prayer) = ("{sentence} Thus far David.", "{sentence} Let us pray.")
  with_files(() => {
    write_file("in/prose", "{david}\n\n{prayer}")
    sitting("")
    sitting("/shepherd psalm\r/\r\rPs. 23\r")

    write_file("in/prose", david)
    expect refusal().contains("once on line 3: the commentary has changed around this mark")

    write_file("in/prose", "{prayer}\n\n{david}")
    program = start_command(arguments, has_terminal: true)
    for part in ["1 citation: 0 linked", "Commentary, line 1", "· Shepherd Psalm → Psalms 23:1-6"] {
      press(program, "", part)
    }
  })
}

// Saving, and what may be in the output folder.

test "work is saved at a hangup, and within moments anyway" with scenarios {
  is_killed = each(false, true)
  with_files(() => {
    program = start()
    press(program, "2\r", "1 linked")
    if is_killed { _ = tasks.sleep(2s) }
    program.signal(if is_killed { :kill } else { :hup })
    _ = program.wait_for_exit(10s)
    expect linked() == "Joel 1:3"
  })
}

test "with a full disk, q waits until the work can be saved" with scenarios {
  with_files(() => {
    program = start()
    scenarios.main_host().edit_disk(disk => disk.free_bytes = 0)
    press(program, "\rq", "Not saved")
    expect program.wait_for_exit(3s) is none
    scenarios.main_host().edit_disk(disk => disk.free_bytes = 1 << 30)
    program.type_text("q")
    expect program.wait_for_exit(5s) == 0 and linked() == "John 1:3"
  })
}

test "a second editor can't write over the first one's work" with scenarios {
  with_files(() => {
    first = start()
    expect refusal().contains("in use by another review")
    first.type_text("\rq")
    expect first.wait_for_exit(5s) == 0 and linked() == "John 1:3"
  })
}

test "an input may not be in the output folder" with scenarios {
  with_files(() => {
    write_file("out/index.txt", prose)
    expect refusal(arguments.replace("in/prose", "out/index.txt")).contains("is inside --out")
    expect read_file("out/index.txt") == prose
  })
}

test "results that are edited or deleted by hand are made again" with scenarios {
  with_files(() => {
    write_file("in/prose", "See John 1:1 and Gen. 1:1.")
    sitting("\r\r")
    before = files_in_out()
    write_file("out/links.csv", "{read_file("out/links.csv") else panic("it was saved")}Mine\n")
    remove_file("out/index.txt")
    sitting("")
    expect files_in_out() == before and linked() == "John 1:1; Genesis 1:1"
  })
}

test "damaged decisions are left alone" with scenarios {
  with_files(() => {
    write_file("out/decisions.json", "[")
    expect refusal().contains("is damaged") and read_file("out/decisions.json") == "["
  })
}

test "results whose decisions are gone are left alone" with scenarios {
  option = each("", " --drop-stale")
  with_files(() => {
    write_file("in/prose", sample_commentary)
    sitting("\r".repeat(10))
    results = (read_file("out/links.csv"), read_file("out/index.txt"))
    expect linked().split(';').count() == 10
    remove_file("out/decisions.json")

    message = refusal("{arguments}{option}")
    expect (read_file("out/links.csv"), read_file("out/index.txt")) == results
    expect read_file("out/decisions.json") is none
    expect message.contains("links.csv") and message.contains("Move it, or choose another folder")
  })
}

test "a file of the editor's own stops the start only if it would be replaced" with scenarios {
  with_files(() => {
    write_file("out/notes.txt", "Mine")
    write_file("other/index.txt", "Mine")
    sitting("\r")
    message = refusal(arguments.replace("--out out", "--out other"))
    expect read_file("out/notes.txt") == "Mine" and read_file("other/index.txt") == "Mine"
    expect message.contains("index.txt")
  })
}

// The names come from a real run, so that a result that's added later is covered too.
test "with no saved decisions, a run changes no file that's already there" with scenarios {
  option = each("", " --drop-stale")
  with_files(() => {
    sitting("\r")
    remove_file("out/decisions.json")
    results = files_in_out().keys()
    var kept = Map<Text, List<u8>>()
    for path in results {
      remove_file(path)
      contents: Str? = each(none, "", "Mine")
      if contents is some(text) { kept[path] = copy text.bytes }
    }

    for path, contents in kept { write_file(path, contents) }
    if kept.is_empty() { return sitting("") }

    message = refusal("{arguments}{option}")
    expect files_in_out() == kept
    expect kept.any((path, _) => message.contains(path))
  })
}

// Editing the inputs between sittings.

test "stale decisions are dropped only on request" with scenarios {
  with_files(() => {
    sitting("\r\r\r")
    saved = read_file("out/decisions.json")
    write_file("in/prose", prose.replace("Gen. 1:1", "Gen. 1:2"))
    expect refusal().contains("once on line 2") and read_file("out/decisions.json") == saved

    press(start_command("{arguments} --drop-stale", has_terminal: true), "", "2 linked, 1 waiting")
    expect linked() == "John 1:3; John 1:4"
  })
}

test "renumbering paragraphs makes only the decisions near their numbers stale" with scenarios {
  (first, second) = ("See John 1:1 for all of this.", "He goes on at length to Gen. 1:1 here.")
  with_files(() => {
    write_file("in/prose", "1. {first}\n\n2. {second}")
    sitting("\r\r")
    write_file("in/prose", "2. {first}\n\n3. {second}")
    listed = refusal()
    expect listed.count("once on line") == 1 and listed.contains("John 1:1")
    sitting("", "{arguments} --drop-stale")
    expect linked() == "Genesis 1:1"
  })
}

test "citations stay outside the texts once their book is supplied" with scenarios {
  with_files(() => {
    write_file("in/prose", "See Ecclus. 24:6, and ibid. too.")
    sitting("oo")
    write_file("in/texts", "{sample_texts}Sirach 24:6\tIn the waves of the sea\n")
    program = start()
    for part in ["0 linked, 0 waiting", "○ Ecclus. 24:6", "○ ibid"] { press(program, "", part) }
  })
}

test "links stay as they are once their abbreviation means another book" with scenarios {
  with_files(() => {
    write_file("in/prose", "See Jon. 1:1, and the next verse.")
    sitting("\r\r")
    write_file("in/list", sample_list.replace("Jon. = Jonah", "Jon. = John"))
    sitting("")
    expect linked() == "Jonah 1:1; Jonah 1:2"
  })
}

test "a list's links aren't published once its book is edited to a name that isn't read"
    with scenarios {
  (first, list, count, from, to) = each(
    ("John 1:1", "Compare John i. 1, 2, 3; ii. 1 on this.", 5, "Compare John", "Compare Romans"),
    ("Psalm 23:1", "Read verses 1, 2, 3, 4, 5 and 6 of Psalm 23.", 7, "of Psalm 23", "of Rom. 8"),
  )
  text = "He begins at {first} and goes on.\n\n{list}"
  with_files(() => {
    write_file("in/prose", text)
    sitting("\r".repeat(count))
    sitting("")
    expect linked().split(';').count() == count

    write_file("in/prose", text.replace(from, to))
    press(start_command("{arguments} --drop-stale", has_terminal: true), "", "linked")
    expect linked() == first.replace("Psalm", "Psalms")
    expect read_file("out/index.txt")?.count("line ") == 1
  })
}

test "a deleted twin's link isn't published for the one that's left" with scenarios {
  twin = "As it is written in Jo. 1:3 and so we believe.\n\n"
  with_files(() => {
    write_file("in/prose", twin.repeat(2))
    sitting("2\rejohn 1:3\r")
    expect linked() == "Joel 1:3; John 1:3"
    write_file("in/prose", twin)
    expect refusal().contains("once on line 1: another citation reads just like it")

    press(start_command("{arguments} --drop-stale", has_terminal: true), "", "0 linked, 1 waiting")
    expect linked() == ""
  })
}

test "a marked citation is linked by its own words, until those around it change" with scenarios {
  text = "For all of this see John 1:1. David sings so in the Shepherd Psalm, and in verse 4 he is "
    + "unafraid. See Gen. 1:1 and the next verse."
  mark_keys = "m/shepherd psalm\r\rPs. 23\r"
  with_files(() => {
    write_file("in/prose", text)
    sitting("\r\r\r\r{mark_keys}u")
    expect linked() == "John 1:1; John 1:4; Genesis 1:1; Genesis 1:2"

    program = start()
    press(program, mark_keys, "5 citations: 3 linked, 2 waiting (1 reopened)")
    for part in ["Citation 2 of 5", "· Shepherd Psalm → Psalms 23:1-6", "! verse 4 → Psalms 23:4"] {
      expect shown(program).contains(part)
    }

    program.type_text("\r\rq")
    expect program.wait_for_exit(5s) == 0
    expect read_file("out/links.csv")?.contains("1,52,66,Shepherd Psalm,Psalms 23:1-6,") == true
    for name in ["links.csv", "index.txt"] {
      expect read_file("out/{name}")?.contains("Ps. 23") == false
    }

    write_file("in/prose", "Preface.\n\n{text}")
    sitting("")
    expect read_file("out/links.csv")?.count("\n3,") == 5

    write_file("in/prose", "Preface.\n\n{text.replace("the Shepherd", "his Shepherd")}")
    expect refusal().contains("once on line 3: the commentary has changed around this mark")
    press(start_command("{arguments} --drop-stale", has_terminal: true), "", "! verse 4 → John 1:4")
    expect linked() == "John 1:1; Genesis 1:1; Genesis 1:2"
  })
}
