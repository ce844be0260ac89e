// The checks on generated days that several subjects' tests share.
import ../days
import ../main { answer_for, with_tool }
import ../model

// Runs a check with the same seeds every time, where a test's own parameter would get new ones.
pub fn for_each_seed(count: u64, check: fn(u64)) {
  with_tool(() => for seed in 0..count { check(seed) })
}

pub fn check_answers(day: days.Day) {
  output = answer_for(day.arguments(), day.text())
  model.check_first_flights(day, output)
  recommended = model.recommended(day)
  model.check_heading(day, recommended, output)
  for service in model.first_choices(day) {
    with_card = answer_for("{day.arguments()} --first {service.name}", day.text())
    model.check_heading(day, service.name, with_card)
    model.check_card(day, service.name, with_card)
    model.check_arrivals(day, service.name, with_card)
    if service.name == recommended { expect output == with_card }
  }

  expect output.contains("Fallback card") == (recommended is not none)

  // The order of the timetable's lines makes no difference.
  expect answer_for(day.arguments(), day.text().lines().reversed().join("\n")) == output
}

pub fn check_handouts(day: days.Day) {
  arguments = "{day.arguments()} --handout"
  output = answer_for(arguments, day.text())
  recommended = model.recommended(day)
  if recommended is none { expect output == answer_for(day.arguments(), day.text()) }
  for service in model.first_choices(day) {
    with_first = answer_for("{arguments} --first {service.name}", day.text())
    model.check_handout(day, service, with_first)
    if service.name == recommended { expect output == with_first }
  }
}

pub fn check_left_out(day: days.Day) {
  lines = answer_for(day.arguments(), day.text()).lines()
  left_out = day.services.count(service => service.closes > day.last_boarding)
  after_full = lines[if day.full.is_empty() { 1 } else { 2 }]
  expect after_full.starts_with("Left out as tomorrow's: {left_out} flight") == (left_out > 0)

  // If some flight could be on time, then any bad news has to say that it's only about tonight.
  best = model.on_time_chance(days.Day { ..day, last_boarding: 48 * 60 })
  if not best.is_zero() {
    expect lines.all(line => not line.starts_with("No flight") or line.contains("tonight"))
  }

  // If a later --last-boarding would help, the desk is told of one that does as well as any.
  if model.on_time_chance(day) != best {
    expect lines.any(line => line.ends_with(": try --last-boarding {days.clock(day.deadline)}"))
    expect model.on_time_chance(days.Day { ..day, last_boarding: day.deadline }) == best
  }
}
