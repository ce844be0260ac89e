import ./samples { plan_for, two_hubs }

// Lists each leg with the advice for each of its outcomes.
fn card_for(name: Str) -> List<Text> {
  plan = plan_for(two_hubs)
  first = plan.first_flights().first_where(offer => offer.flight.name == name)
    else panic("that's a first flight")
  Card.new(plan, first).legs.map(leg => {
    steps = leg.rows.map(row => match row.advice {
      :arrived(time) => "{time}"
      :go_to(next) => next.flight.name
      :stay_overnight => "overnight"
    })

    "{leg.offer.flight.name}: {steps.join(" ")}"
  })
}

test "a card has each flight that may be needed once, in order" {
  expect card_for("SAFE") == [
    "SAFE: NEXT SPARE QUICK",
    "QUICK: LAST overnight",
    "LAST: 13:00",
    "NEXT: 14:00 SPARE",
    "SPARE: 15:00 16:00",
  ]
}

test "a card leaves out the flights that can't be needed" {
  expect card_for("QUICK") == ["QUICK: LAST overnight", "LAST: 13:00"]
}
