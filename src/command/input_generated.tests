// Names that are typed in odd ways, on generated days.
import random { Rng }
import server/scenarios
import ../days
import ../main { answer_for, with_tool }
import ../model

// Each row has a letter as it's printed, and then other ways that it may be typed or pasted.
const spellings: List<List<Text>> = [
  ["K", "k", "\u{200b}k", "K\u{feff}"],
  ["É", "é", "e\u{301}", "E\u{301}", "é\u{ad}"],
  ["Ệ", "ệ", "e\u{302}\u{323}", "Ê\u{323}", "e\u{2060}\u{323}\u{302}"],
  ["SS", "ss", "ß", "ẞ"],
  ["Σ", "σ", "ς"],
  ["Ж", "ж"],
]

// Puts those letters before each name of an airport, a gate or a flight, spelled afresh each time.
fn respell(edit rng: Rng, text: Str) -> Text {
  var respelled = ""
  for c in text.chars {
    if c is 'P' | 'G' | 'F' {
      for ways in spellings { respelled.add(ways[rng.below(ways.size)]) }
    }

    respelled.push_char(c)
  }

  respelled
}

test "how a name is spelled makes no difference, wherever it's given" (seed: u64) with scenarios {
  with_seats = days.random_day(seed)
  day = if each(false, true) { with_seats.with_full_flights(seed) } else { with_seats }
  first = model.first_choices(day).last().map(service => "--first {service.name}") else ""
  arguments = "{day.arguments()} {first}"
  printed = spellings.map(ways => ways[0]).join("")
  with_tool(() => {
    var rng = random.new(seed)
    output = answer_for(respell(edit rng, arguments), respell(edit rng, day.text()))
    expect output.replace(printed, "").words().list()
      == answer_for(arguments, day.text()).words().list()
  })
}
