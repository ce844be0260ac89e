// These tests run the real main on a simulated machine.
import random { Rng }
import server/scenarios { CommandResult, run_command }
import ./days
import ./model

pub const evening: [u8] = embed "../examples/evening.txt"
pub const to_seattle = "--from BOS/desk --at 15:30 --to sea --by 01:30+1"
pub const by_eleven = "- --from BOS/A1 --at 15:00 --to SEA --by 23:00"
pub const a_to_z = "- --from A/1 --at 09:00 --to Z --by 13:00"

pub fn with_tool(scene: fn()) {
  scenarios.run(main, autostart: false, files: [("evening.txt", evening.utf8_lossy())], scene)
}

// Runs the trip to Seattle. An option that's given again overrides the trip's.
pub fn run_trip(options: Str = "") -> CommandResult {
  run_command("evening.txt {to_seattle} {options}")
}

pub fn answer_for(arguments: Str, timetable_text: Str) -> Text {
  result = run_command(arguments, input: timetable_text)
  expect result.exit_code == 0
  result.stdout
}

pub fn refusal(message: Str) -> CommandResult {
  CommandResult { exit_code: 2, stderr: "odds: {message}\n" }
}

pub fn day_refusal(place: Str, time: Str) -> CommandResult {
  refusal(
    "{place}: {time} needs its day: write {time}+0 for this morning, or {time}+1 for after midnight"
  )
}

pub fn first_refusal(flight: Str) -> CommandResult {
  refusal("--first: {flight} isn't a first flight that can be caught")
}

pub fn walk_refusal(from: Str, to: Str) -> CommandResult {
  airport = from.cut('/').0
  refusal("the timetable needs a line \"walk {from} {to} MINUTES\" or \"walk {airport} MINUTES\"")
}

test "a trip that makes no sense is refused" with scenarios {
  hint = "(after midnight, write a time as 00:15+1)"
  with_tool(() => {
    expect run_trip("--from BOS/A9")
      == refusal("--from: the timetable has no flight or walk at BOS/A9")
    expect run_trip("--to SAE") == refusal("--to: the timetable has no airport SAE")
    expect run_trip("--to BOS") == refusal("the passenger is already at BOS")
    expect run_trip("--by 01:30") == refusal("--by is before --at {hint}")
    expect run_trip("--last-boarding 01:30") == refusal("--last-boarding is before --at {hint}")
    expect run_trip("--at 1530")
      == refusal("--at must be a time such as 18:30, or 00:15+1 after midnight (see --help)")
  })
}

test "a timetable that can't be used is refused" with scenarios {
  with_tool(() => {
    expect run_command("gone {to_seattle}") == refusal(`"gone": no such file or folder`)
    expect run_command("- {to_seattle}", input: [0xff]) == refusal("the timetable isn't UTF-8 text")
    expect run_command("- {to_seattle}", input: "\nwalk BOS soon")
      == refusal(`line 2: "soon" isn't a number of minutes`)
    expect run_command("- {to_seattle}", input: evening.replace("walk ORD", "#"))
      == walk_refusal("ORD/B2", "ORD/C7")
  })
}

// The passenger has 15 minutes to connect, so the airport's walk would do and the gates' own won't.
test "a walk is found however its gate's name is spelled" with scenarios {
  south = each("Süd", "SÜD", "Su\u{308}d", "Süd\u{200b}")
  flights = """
    flight IN  A/1   09:45 10:00 H/Süd 11:00 +0=100%
    flight OUT H/C7  11:15 11:30 Z/1   13:00 +0=100%
    walk H/{south} H/C7 40
    walk H 10
    """
  with_tool(() => {
    expect answer_for(a_to_z, flights).contains("No flight can get to Z tonight.")
  })
}

test "a connection is found however its airport's name is spelled" with scenarios {
  hub = each("Málaga", "MÁLAGA", "Ma\u{301}laga", "\u{feff}Málaga")
  flights = """
    flight IN  A/1     09:45 10:00 Málaga/1 11:00 +0=100%
    flight OUT {hub}/1 11:15 11:30 Z/1      13:00 +0=100%
    """
  with_tool(() => {
    expect answer_for(a_to_z, flights).contains("lands MÁLAGA 11:00    100%  take OUT")
  })
}

// Some spreadsheets end each line with just a CR. Here, the walks were added in another program.
test "a comment doesn't hide the lines after a CR" with scenarios {
  with_tool(() => {
    (flights, walks) = evening.utf8_lossy().cut_text("\nwalk")
    mixed = "{flights.replace("\n", "\r")}\nwalk SEA 10\nwalk{walks else ""}"
    expect run_command("- {to_seattle}", input: mixed) == run_trip()
  })
}

// Each row has a letter as it's printed, and then other ways that it may be typed or pasted.
const spellings: List<List<Text>> = [
  ["K", "k", "\u{200b}k", "K\u{feff}"],
  ["É", "é", "e\u{301}", "E\u{301}", "é\u{ad}"],
  ["Ệ", "ệ", "e\u{302}\u{323}", "Ê\u{323}", "e\u{2060}\u{323}\u{302}"],
  ["SS", "ss", "ß", "ẞ"],
  ["Σ", "σ", "ς"],
  ["Ж", "ж"],
]

// Puts those letters before each name of an airport, a gate or a flight, spelled afresh each time.
fn respell(edit rng: Rng, text: Str) -> Text {
  var respelled = ""
  for c in text.chars {
    if c is 'P' | 'G' | 'F' {
      for ways in spellings { respelled.add(ways[rng.below(ways.size)]) }
    }

    respelled.push_char(c)
  }

  respelled
}

test "how a name is spelled makes no difference, wherever it's given" (seed: u64) with scenarios {
  with_seats = days.random_day(seed)
  day = if each(false, true) { with_seats.with_full_flights(seed) } else { with_seats }
  first = model.first_choices(day).last().map(service => "--first {service.name}") else ""
  arguments = "{day.arguments()} {first}"
  printed = spellings.map(ways => ways[0]).join("")
  with_tool(() => {
    var rng = random.new(seed)
    output = answer_for(respell(edit rng, arguments), respell(edit rng, day.text()))
    expect output.replace(printed, "").words().list()
      == answer_for(arguments, day.text()).words().list()
  })
}
