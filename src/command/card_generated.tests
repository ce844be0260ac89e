// The usual answer, against the slow models on generated days.
import server/scenarios
import ../days
import ../main { with_tool }
import ./checks { check_answers, for_each_seed }

fn check_day(day: days.Day) {
  for is_exact in [true, false] { check_answers(days.Day { ..day, is_exact }) }
}

test "the odds and the cards match the slow models" (seed: u64) with scenarios {
  with_tool(() => check_day(days.random_day(seed)))
}

test "they match on a fixed run of days too" with scenarios {
  set_time_limit(120s)
  for_each_seed(400, seed => check_day(days.random_day(seed)))
}
