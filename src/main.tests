// These tests run the real main on a simulated machine.
import server/scenarios {
  HostProcess, becomes_true, read_file, run_command, start_command, write_file,
}
import ./fixtures { sample_list, sample_texts }

const prose = "We are told in Jo. 1:3, and in the next verse,\nand long before in Gen. 1:1.\n"
const arguments = "in/prose --texts in/texts --abbreviations in/list"

fn with_files(scene: fn()) {
  scenarios.run(
    main,
    autostart: false,
    files: [("in/prose", prose), ("in/texts", sample_texts), ("in/list", sample_list)],
    scene,
  )
}

fn shown(program: HostProcess) -> Text {
  var pane = tui.Pane.new(80, 24, 0)
  _ = pane.push(program.terminal_output().bytes)
  pane.frame(0).text()
}

// Types the keys, and waits for the screen to show the text.
fn press(program: HostProcess, keys: Str, expected: Str) {
  program.type_text(keys)
  expect becomes_true(5s, () => shown(program).contains(expected))
}

fn refusal(command: Str = arguments) -> Text {
  ended = run_command(command)
  expect ended.exit_code == 1
  ended.stderr
}

test "q quits, and Ctrl-C isn't a success" with scenarios {
  (key, code) = each(("q", 0), ("\x03", 130))
  with_files(() => {
    program = start_command(arguments, has_terminal: true)
    press(program, "\r", "1 linked")
    program.type_text(key)
    expect program.wait_for_exit(5s) == code
  })
}

test "an input that can't be used is named" with scenarios {
  with_files(() => {
    expect refusal().contains("can't use the terminal")
    expect refusal("{arguments} --texts lost").contains("no such file")
    expect refusal("{arguments} --texts in/texts").contains("line 2: that verse was already given")
    write_file("in/prose", "Nothing is cited.")
    expect refusal().contains("found no citations")
    write_file("in/list", "Jo. John")
    expect refusal().contains("line 1: expected a line such as")
  })
}
