// Handouts, against the slow model on generated days.
import server/scenarios
import ../days
import ../main { with_tool }
import ./checks { check_handouts, for_each_seed }

fn check_handouts_for(seed: u64) {
  day = days.random_day(seed)
  check_handouts(day)
  check_handouts(days.Day { ..day.with_stray_walks(seed), is_exact: false })
}

test "a handout matches the slow model at every minute" (seed: u64) with scenarios {
  with_tool(() => check_handouts_for(seed))
}

test "handouts match on a fixed run of days too" with scenarios {
  set_time_limit(120s)
  for_each_seed(400, seed => check_handouts_for(seed))
}
