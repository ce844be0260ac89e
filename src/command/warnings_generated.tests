// The warnings about mistyped gates and airports, against the slow model on generated days.
import server/scenarios
import ../days
import ../main { answer_for }
import ./checks { check_answers, check_handouts, for_each_seed }

fn answer_without_walk_warnings(day: days.Day) -> Text {
  output = answer_for(day.arguments(), day.text())
  output.lines().filter(line => not line.starts_with("Check the walks:")).join("\n")
}

test "stray walks get just the model's warnings, and change nothing else" with scenarios {
  set_time_limit(120s)
  for_each_seed(300, seed => {
    day = days.random_day(seed)
    with_strays = day.with_stray_walks(seed)
    check_answers(with_strays)
    expect answer_without_walk_warnings(with_strays) == answer_without_walk_warnings(day)
  })
}

test "mistyped airports get just the model's warning, in every kind of answer" with scenarios {
  set_time_limit(120s)
  for_each_seed(300, seed => {
    day = days.random_day(seed).with_mistyped_airports(seed).with_full_flights(seed)
    check_answers(day)
    check_handouts(day)
  })
}
