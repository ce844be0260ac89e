// When tonight ends, and what's said about tomorrow's flights, on generated days.
import server/scenarios
import ../days
import ../main { answer_for }
import ../model
import ./checks { check_answers, check_left_out, for_each_seed }

// Returns the words of a card's answer and of a handout's, with no day on any time.
fn words_without_days(day: days.Day) -> List<Text> {
  var output =
    ["", "--handout"].map(option => answer_for("{day.arguments()} {option}", day.text())).join("")
  for count in 1..=3 { output = output.replace("+{count}", "") }
  output.words().map(word => Text(word))
}

// Half of these days start so near 03:00 that tonight's end falls among their flights.
test "without --last-boarding, answers match the models, and a day later too" with scenarios {
  set_time_limit(120s)
  for_each_seed(200, seed => {
    start = if seed % 2 == 0 { 3 * 60 + 2 - Int(seed) / 2 % 17 } else { Int(seed) * 13 }
    day = days.random_day(seed).starting_at(start).without_last_boarding()
    later = day.starting_at(start + 24 * 60)
    expect words_without_days(later) == words_without_days(day)
    check_answers(day)
    check_answers(later)
  })
}

test "an answer owns up to the flights that it leaves out as tomorrow's" with scenarios {
  set_time_limit(120s)
  for_each_seed(300, seed => {
    day = days.random_day(seed)
    for minutes in 0..10 {
      short_day = days.Day { ..day, last_boarding: day.start + minutes }
      check_left_out(short_day)
      output = answer_for(short_day.arguments(), short_day.text())
      model.check_heading(short_day, model.recommended(short_day), output)
    }
  })
}
