import ./note { Note }

fn wire(gauge: Str) -> Wire {
  Wire { gauge: Gauge.parse(gauge) else panic("not a gauge"), scale: 25.5 }
}

fn tension(gauge: Str, note: Str) -> F64 {
  wire(gauge).tension_at((Note.parse(note) else panic("not a note")).pitch())
}

test "tensions are within 3% of a string maker's chart" {
  (gauge, note, pounds) = each(
    ("10", "E4", 16.2),
    ("13", "B3", 15.4),
    ("17", "G3", 16.6),
    ("26w", "D3", 18.4),
    ("36w", "A2", 19.5),
    ("46w", "E2", 17.5),
    ("24b", "G3", 30.2),
    ("53b", "E2", 26.0),
  )
  expect (tension(gauge, note) / pounds - 1.0).abs() < 0.03
}

test "a top string holds G4, and isn't trusted with A4" {
  gauge = each("9", "10", "12")
  expect tension(gauge, "G4") < wire(gauge).breaking_tension() < tension(gauge, "A4")
}

test "a wound string is only as strong as its core" {
  expect wire("17").breaking_tension() < wire("46w").breaking_tension()
  expect wire("46w").breaking_tension() < wire("18").breaking_tension()
}

test "a gauge prints as it was written" {
  word = each("10", "9.5", "46w", "53b")
  expect Gauge.parse(word)?.text() == word
}

test "anything else isn't a gauge" {
  expect Gauge.parse(each("", "w", ".010", "-10", "201", "46ww", "46x", "nan", "inf")) is none
}
