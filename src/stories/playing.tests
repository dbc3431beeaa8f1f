// Plays stories through the real main on a simulated machine. The other files in this folder check
// whole reports, and each has the stories for one part of README.md.
import server/scenarios { run_command, write_file }
import ../main

pub const january: [u8] = embed "../../example/january.csv"
const february: [u8] = embed "../../example/february.csv"

// The example's two statements are there too.
pub fn with_story(text: [u8], scene: fn()) {
  scenarios.run(main.main, autostart: false, () => {
    write_file("story.txt", text)
    write_file("january.csv", january)
    write_file("february.csv", february)
    scene()
  })
}

// Plays a story with these statements, each given by its name and its rows.
pub fn expect_reports(text: Str, statements: [(Str, Str)], expected: Str) {
  with_story(text, () => {
    for (name, rows) in statements { write_file("./{name}", "date,description,amount\n{rows}") }
    result = run_command("story.txt {statements.map(each => each.0).join(" ")}")
    expect result.exit_code == 0
    expect result.stdout == expected
  })
}

pub const dinner_row = "2027-01-18,LUIGIS TRATTORIA,46.00\n"

pub const nothing_spent = """
  Monthly totals
    none

  Matches
    none

  Unmatched
    none

  Doubtful pairs, counted as two purchases for now
    none
  """
