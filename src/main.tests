// Runs the real main on a simulated machine, for the tests in command/. Each subject there has a
// file of worked examples, and another of checks on generated input.
import server/scenarios { CommandResult, run_command }

pub const evening: [u8] = embed "../examples/evening.txt"
pub const to_seattle = "--from BOS/desk --at 15:30 --to sea --by 01:30+1"
pub const by_eleven = "- --from BOS/A1 --at 15:00 --to SEA --by 23:00"
pub const a_to_z = "- --from A/1 --at 09:00 --to Z --by 13:00"

pub fn with_tool(scene: fn()) {
  scenarios.run(main, autostart: false, files: [("evening.txt", evening.utf8_lossy())], scene)
}

// Runs the trip to Seattle. An option that's given again overrides the trip's.
pub fn run_trip(options: Str = "") -> CommandResult {
  run_command("evening.txt {to_seattle} {options}")
}

pub fn answer_for(arguments: Str, timetable_text: Str) -> Text {
  result = run_command(arguments, input: timetable_text)
  expect result.exit_code == 0
  result.stdout
}

pub fn refusal(message: Str) -> CommandResult {
  CommandResult { exit_code: 2, stderr: "odds: {message}\n" }
}

pub fn day_refusal(place: Str, time: Str) -> CommandResult {
  refusal(
    "{place}: {time} needs its day: write {time}+0 for this morning, or {time}+1 for after midnight"
  )
}

pub fn first_refusal(flight: Str) -> CommandResult {
  refusal("--first: {flight} isn't a first flight that can be caught")
}

pub fn walk_refusal(from: Str, to: Str) -> CommandResult {
  airport = from.cut('/').0
  refusal("the timetable needs a line \"walk {from} {to} MINUTES\" or \"walk {airport} MINUTES\"")
}
