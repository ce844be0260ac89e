// Missing walks and unannounced gates, on generated days.
import server/scenarios { CommandResult, run_command }
import ../days
import ../main { answer_for, walk_refusal }
import ../model
import ./checks { check_answers, check_handouts, for_each_seed }

fn asks_for(result: CommandResult, day: days.Day, walk: days.Walk) -> Bool {
  (from, to) = (day.gate_name(walk.from), day.gate_name(walk.to))
  result == walk_refusal(from, to) or result == walk_refusal(to, from)
}

// Whatever a missing walk's length may be, an answer that's given without it has to be right.
fn check_missing_walk(day: days.Day, walk: days.Walk) {
  others = day.without_walk(walk).text()
  result = run_command(day.arguments(), input: others)
  (from, to) = (day.gate_name(walk.from), day.gate_name(walk.to))
  if result.exit_code == 0 {
    for minutes in [0, 60] {
      expect answer_for(day.arguments(), "{others}\nwalk {from} {to} {minutes}") == result.stdout
    }
  } else {
    expect asks_for(result, day, walk)
  }
}

test "a walk that's left out is asked for, or else makes no difference" with scenarios {
  for_each_seed(60, seed => {
    day = days.random_day(seed)
    for walk in day.removable_walks() { check_missing_walk(day, walk) }
  })
}

// A row hangs on a missing walk if the handout would take that walk, were it no distance at all.
fn check_handout_without(day: days.Day, walk: days.Walk) {
  others = day.without_walk(walk)
  shortest = days.Day { ..day, walks: others.walks + [days.Walk { ..walk, minutes: 0 }] }
  with_card = run_command(day.arguments(), input: others.text())
  result = run_command("{day.arguments()} --handout", input: others.text())
  if with_card.exit_code != 0 {
    expect result == with_card
  } else if model.recommended(day) is some(first) and model.handout_takes(shortest, first, walk) {
    expect asks_for(result, day, walk)
  } else {
    expect result == run_command("{day.arguments()} --handout", input: day.text())
  }
}

test "a handout asks for just the walks that it or the card hangs on" with scenarios {
  set_time_limit(120s)
  for_each_seed(1000, seed => {
    day = days.random_day(seed)
    for walk in day.removable_walks() { check_handout_without(day, walk) }
  })
}

test "with unannounced gates, answers match the models, and no walk is guessed" with scenarios {
  set_time_limit(120s)
  for_each_seed(200, seed => {
    day = days.random_day(seed).with_stray_walks(seed).with_unannounced_gates(seed)
    check_answers(day)
    check_handouts(day)
    for walk in day.removable_walks().filter(walk => walk.from == walk.to) {
      check_missing_walk(day, walk)
      check_handout_without(day, walk)
    }
  })
}
