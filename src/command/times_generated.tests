// Tries every minute of the day, as a start and as a closing time.
import server/scenarios { CommandResult, run_command }
import ../days
import ../main { day_refusal, with_tool }

// The one flight leaves in three days, so it's in order whichever day is meant.
fn run_with_times(start: Str, closes: Str) -> CommandResult {
  run_command(
    "- --from A/1 --at {start} --to Z --by 12:00+3 --last-boarding 12:00+3",
    input: "flight F A/1 {closes} 09:00+3 Z/1 11:00+3 +0=100%",
  )
}

// As a start and as a closing time, what's typed has to be taken for the time that's meant.
fn check_read_as(typed: Str, meant: Str) {
  expect run_with_times(typed, "08:00+3").stdout.starts_with("From A/1 at {meant} to Z")
  output = run_with_times("00:00+0", typed).stdout.words().list().join(" ")
  expect output.contains(if meant == "00:00" { "Stay overnight." } else { "F 1 {meant} 09:00+3" })
}

test "at every minute, the day is asked for until 03:00, and is otherwise as typed" with scenarios {
  set_time_limit(120s)
  with_tool(
    () => for minute in 0..24 * 60 {
      time = days.clock(minute)
      typed = if minute % 2 == 0 { time } else { Text(time.trim_prefix("0")) }
      if time <= "03:00" {
        expect run_with_times(typed, "08:00+3") == day_refusal("--at", time)
        expect run_with_times("22:00", typed) == day_refusal("line 1", time)
      } else {
        check_read_as(typed, time)
      }

      day = minute % 3
      check_read_as("{typed}+{day}", if day == 0 { time } else { "{time}+{day}" })
    }
  )
}
