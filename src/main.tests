// These tests run the real main on a simulated machine.
import server/scenarios { CommandResult, run_command, start_command }
import ./samples { file_of }

const sound = file_of(1, 1, `"puzzle": [["#"]], "solution": [["#"]]`)

const drawn = "    1\n  ┌───┐\n  │███│\n1 │███│\n  └───┘\n"

fn with_tool(scene: fn()) {
  scenarios.run(main, autostart: false, files: [("sound.ipuz", sound)], scene)
}

test "a sound crossword exits with 0, from a file or standard input" with scenarios {
  with_tool(() => {
    expect run_command("sound.ipuz") == CommandResult { stdout: "No faults.\n\n{drawn}" }
    expect run_command("-", input: sound) == run_command("sound.ipuz")
  })
}

const sample: [u8] = embed "../samples/sound.ipuz"

test "the sample is sound, and all of it is drawn" with scenarios {
  expected = """
    No faults.

        1   2   3   4
      ┌───┬───┬───┬───┐
      │1  │   │2  │3  │
    1 │(S)│ T │ A │ R │
      ├───┼───┼───┼───┤
      │   │███│4*░│*  │
    2 │ E │███│░T░│ O │
      ├───┼───╁───┼───┤
      │5  │6  ┃7  │░░░│
    3 │ A │ M ┃ E │░D░│
      ├───┼───╀───┴───┘
      │8  │   │
    4 │ S │ O │
      └───┴───┘
    ( ) circled   ░ highlighted or colored   * see below
    * row 2, column 3: style "gold"
    * row 2, column 4: given "O"
    * style "gold": color "FFD700"
    """
  with_tool(() => {
    expect run_command("-", input: sample) == CommandResult { stdout: "{expected}\n" }
  })
}

test "what wasn't checked is named, and isn't a fault" with scenarios {
  file = sound.replace(`"puzzle"`, `"saved": [["#"]], "clues": {"Diagonal": []}, "puzzle"`)
  with_tool(() => {
    expect run_command("-", input: file) == CommandResult {
      stdout: "No faults.\n\nNot checked: the \"Diagonal\" clues, \"saved\".\n\n{drawn}",
    }
  })
}

test "a faulty crossword exits with 1" with scenarios {
  with_tool(() => {
    expect run_command("-", input: file_of(1, 1, `"puzzle": [["#"]]`)) == CommandResult {
      exit_code: 1,
      stdout: "1 fault:\n  the file has no solution grid\n\n{drawn}",
    }
  })
}

test "what can't be checked exits with 2" with scenarios {
  with_tool(() => {
    expect run_command("x")
      == CommandResult { exit_code: 2, stderr: "ipuzcheck: \"x\": no such file or folder\n" }
    expect run_command("-", input: `{}`) == CommandResult {
      exit_code: 2,
      stderr: "ipuzcheck: standard input: \"version\": is needed\n",
    }

    expect run_command("").exit_code == 2
    expect run_command("--help").stdout.contains("usage")
  })
}

test "a refusal prints no control character from the file" with scenarios {
  text = `"\u001b[2J\n\u009b\u202e"`
  file = each(
    sound.replace(`"http://ipuz.org/v2"`, text),
    sound.replace(`"http://ipuz.org/crossword#1"`, text),
    sound.replace(`"puzzle"`, "\"block\": {text}, \"empty\": {text}, \"puzzle\""),
    sound.replace(`"puzzle"`, `"clues": {"Down:\u001b[2J\u009b": 5}, "puzzle"`),
    "\u{1b}[2J",
  )
  with_tool(() => {
    refused = run_command("-", input: file)
    expect refused.exit_code == 2 and refused.stdout == ""
    expect refused.stderr.char_list().filter(c => c.is_unsafe_to_print()) == ['\n']
  })
}

test "a reader that goes away ends the tool with 141" with scenarios {
  with_tool(() => {
    process = start_command("sound.ipuz")
    process.close_output()
    expect process.wait_for_exit(1m) == 141
  })
}

// Checks one Across answer with this solution. `more` is any further members of the file.
fn run_row(width: Int, solution: Str, more: Str = "") -> CommandResult {
  run_command("-", input: file_of(width, 1, """
    "puzzle": [[1{", 0".repeat(width - 1)}]], "solution": [{solution}],
    "clues": \{"Across": [[1, "Pet"]]}{more}
    """))
}

test "a half-filled grid doesn't pass" with scenarios {
  expected = """
    2 faults:
      row 1, column 2: has no solution
      row 1, column 3: has no solution

        1   2   3
      ┌───┬───┬───┐
      │1  │!  │!  │
    1 │ C │ ? │ ? │
      └───┴───┴───┘
    ? no solution   ! fault
    """
  with_tool(() => {
    expect run_row(3, `["C", "?", "?"]`) == CommandResult { exit_code: 1, stdout: "{expected}\n" }
  })
}

test "a question mark is a value if the charset has it" with scenarios {
  expected = """
    No faults.

    Not checked: "charset".

        1   2   3
      ┌───┬───┬───┐
      │1  │*  │   │
    1 │ C │ ? │ T │
      └───┴───┴───┘
    * see below
    * row 1, column 2: solution "?"
    """
  with_tool(() => {
    expect run_row(3, `["C", "?", "T"]`, `, "charset": "ACT?"`)
      == CommandResult { stdout: "{expected}\n" }
  })
}

test "no other placeholder is guessed at" with scenarios {
  expected = """
    No faults.

        1   2   3   4   5
      ┌───┬───┬───┬───┬───┐
      │1  │   │*  │*  │   │
    1 │ - │ . │?? │A? │0.0│
      └───┴───┴───┴───┴───┘
    * see below
    * row 1, column 3: solution "??"
    * row 1, column 4: solution "A?"
    """
  with_tool(() => {
    expect run_row(5, `["-", ".", "??", "A?", "0.0"]`) == CommandResult { stdout: "{expected}\n" }
  })
}

test "a slightly miswritten mark isn't a letter" with scenarios {
  expected = """
    3 faults:
      row 1, column 2: has no solution
      row 1, column 3: has no solution
      row 1, column 5: is playable in the puzzle, but a block in the solution

        1   2   3   4   5
      ┌───┬───┬───┬───┬───┐
      │1  │!  │!  │   │!  │
    1 │ C │ ? │ ? │ T │ ? │
      └───┴───┴───┴───┴───┘
    ? no solution   ! fault
    """
  with_tool(() => {
    expect run_row(5, `["C", " 0", 0.0, "T", "# "]`)
      == CommandResult { exit_code: 1, stdout: "{expected}\n" }
  })
}

test "a question mark is empty in a list or an object, and with a space beside it" with scenarios {
  solution = `[["C", "?"], {"value": " ?", "style": {"shapebg": "circle"}}, {"Across": "?"}]`
  expected = """
    2 faults:
      row 1, column 2: has no solution
      row 1, column 3: has no solution

    Not checked: "charset".

        1   2   3
      ┌───┬───┬───┐
      │1  │!  │!  │
    1 │ C │(?)│ ? │
      └───┴───┴───┘
    ( ) circled   ? no solution   ! fault
    """
  with_tool(() => {
    expect run_row(3, solution, `, "charset": "ACT"`)
      == CommandResult { exit_code: 1, stdout: "{expected}\n" }
  })
}

fn run_clues(across: Str, down: Str) -> CommandResult {
  run_command("-", input: file_of(2, 2, """
    "puzzle": [[1, 2], [3, 0]], "solution": [["A", "T"], ["N", "O"]],
    "clues": \{"Across": {across}, "Down": {down}}
    """))
}

test "a clue whose HTML shows nothing is blank" with scenarios {
  across = `[[1, "&nbsp;"], [3, "<i></i>"]]`
  down = `[[1, "<B> &#160;</B><br/>"], {"number": 2, "clue": "&#x200B;&shy;"}]`
  expected = """
    4 faults:
      row 1, column 1: the clue for 1 Across is blank
      row 1, column 1: the clue for 1 Down is blank
      row 1, column 2: the clue for 2 Down is blank
      row 2, column 1: the clue for 3 Across is blank

        1   2
      ┌───┬───┐
      │1! │2! │
    1 │ A │ T │
      ├───┼───┤
      │3! │   │
    2 │ N │ O │
      └───┴───┘
    ! fault
    """
  with_tool(() => {
    expect run_clues(across, down) == CommandResult { exit_code: 1, stdout: "{expected}\n" }
  })
}

test "a clue that's an image, or only looks like a tag, isn't blank" with scenarios {
  across = `[[1, "<3"], [3, "&#60;i&#62;"]]`
  down = `[[1, "<IMG src=\"an.png\">"], {"number": 2, "clue": "<i"}]`
  expected = """
    No faults.

        1   2
      ┌───┬───┐
      │1  │2  │
    1 │ A │ T │
      ├───┼───┤
      │3  │   │
    2 │ N │ O │
      └───┴───┘
    """
  with_tool(() => {
    expect run_clues(across, down) == CommandResult { stdout: "{expected}\n" }
  })
}
