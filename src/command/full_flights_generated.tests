// --full, on generated days.
import server/scenarios { CommandResult, run_command }
import ../days
import ../main { first_refusal, with_tool }
import ./checks { check_answers, check_handouts, check_left_out, for_each_seed }

fn check_full_flights_for(seed: u64) {
  day = days.random_day(seed).with_stray_walks(seed).with_full_flights(seed)
  check_answers(day)
  check_handouts(day)
  check_left_out(day)
  for name in day.full {
    expect run_command("{day.arguments()} --first {name}", input: day.text()) == first_refusal(name)
  }
}

test "with full flights, the answers match the slow models" (seed: u64) with scenarios {
  with_tool(() => check_full_flights_for(seed))
}

test "full flights match on a fixed run of days too" with scenarios {
  set_time_limit(120s)
  for_each_seed(300, seed => check_full_flights_for(seed))
}

// The extra walk names the destination, in case no flight is left that does.
fn run_without_heading(day: days.Day, option: Str) -> CommandResult {
  result = run_command("{day.arguments()} {option}", input: "{day.text()}\nwalk P3/X P3/Y 1")
  CommandResult { ..result, stdout: result.stdout.cut_text("\n\n").1 else result.stdout }
}

fn check_same_as_deleted(day: days.Day) {
  services = day.services.filter(service => not day.full.has(service.name))
  deleted = days.Day { ..day, services, full: [] }
  for option in ["", "--handout"] {
    expect run_without_heading(day, option) == run_without_heading(deleted, option)
  }
}

test "--full is like deleting the flight's line, even if a walk is missing" with scenarios {
  set_time_limit(120s)
  for_each_seed(200, seed => {
    day = days.random_day(seed).with_full_flights(seed)
    check_same_as_deleted(day)
    for walk in day.removable_walks() { check_same_as_deleted(day.without_walk(walk)) }
  })
}
