// The helpers for the tests in end_to_end/, which run the real main on a simulated machine.
import server/scenarios { CommandResult }

// In this book and dance, one move is tucked inside another, and one overlaps itself.
pub const classics = "Box Step: qeda\nSlide: ed\nDouble Tap: qq\n"
pub const dance_text = "qq qe\nda\n"

// These are what `judge` and `spot` print for them.
pub const scorecard = """
  Steps danced           6
  Moves landed           4
  Different moves   3 of 3
  Points for moves      16
  Variety bonus         30
  SCORE                 46

  Move        Steps  Worth  Landed  Points
  Box Step    qeda       9       1       9
  Double Tap  qq         2       2       4
  Slide       ed         3       1       3

  """

pub const landings = "1-2 Double Tap\n2-3 Double Tap\n4-5 Slide\n3-6 Box Step\n"

pub const mark = "\u{feff}"

// Starts with the files "book" and "dance".
pub fn with_tool(scene: fn()) {
  scenarios.run(main, autostart: false, files: [("book", classics), ("dance", dance_text)], scene)
}

pub fn judged(card: Str) -> CommandResult {
  CommandResult { stdout: card, stderr: "\nThe dance is too short to time the table.\n" }
}

pub fn refusal(exit_code: u8, message: Str) -> CommandResult {
  CommandResult { exit_code, stderr: "dancemat: {message}\n" }
}

pub fn ranked(lines: [Str]) -> CommandResult {
  CommandResult { stdout: "Place  Dancer  Total  Turns\n" + lines.map(line => "{line}\n").join("") }
}
