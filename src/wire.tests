import ./note { Note }
import ./steel { Steel }

fn wire(gauge: Str) -> Wire {
  Wire { gauge: Gauge.parse(gauge) else panic("not a gauge"), scale: 25.5 }
}

fn tension(gauge: Str, note: Str) -> F64 {
  wire(gauge).tension_at((Note.parse(note) else panic("not a note")).pitch())
}

test "tensions are within 3% of a string maker's chart" {
  (gauge, note, pounds) = each(
    ("10", "E4", 16.2),
    ("13", "B3", 15.4),
    ("17", "G3", 16.6),
    ("26w", "D3", 18.4),
    ("36w", "A2", 19.5),
    ("46w", "E2", 17.5),
    ("24b", "G3", 30.2),
    ("53b", "E2", 26.0),
  )
  expect (tension(gauge, note) / pounds - 1.0).abs() < 0.03
}

test "a top string holds G4, and isn't trusted with A4" {
  gauge = each("9", "10", "12")
  expect tension(gauge, "G4") < wire(gauge).breaking_tension() < tension(gauge, "A4")
}

test "a wound string is only as strong as its core" {
  expect wire("17").breaking_tension() < wire("46w").breaking_tension()
  expect wire("46w").breaking_tension() < wire("18").breaking_tension()
}

// These were worked out by hand. The core of a wound string below 21 is 0.6 of its diameter.
test "a string's strength, and the most that a degree can add to it" {
  (gauge, breaking, per_degree) = each(
    ("10", "24.6", "0.0262"),
    ("17", "65.9", "0.0778"),
    ("12w", "13.4", "0.0137"),
    ("20w", "34.5", "0.0392"),
    ("26w", "44.0", "0.0521"),
    ("46w", "67.9", "0.0891"),
    ("53b", "77.4", "0.1050"),
  )
  expect wire(gauge).breaking_tension().to_fixed(1) == breaking
  expect wire(gauge).max_tension_per_degree().to_fixed(4) == per_degree
}

test "the simulator's own physics agrees, and any error is on the safe side" (
  wire: Wire,
  pitch: Hertz,
) {
  steel = Steel.new(wire)
  expect (wire.tension_at(pitch) / steel.pounds_at(pitch) - 1.0).abs() < 1e-5
  expect 0.9999 < wire.breaking_tension() / steel.snaps_at_pounds() <= 1.0
  expect 1.0 <= wire.max_tension_per_degree() / steel.pounds_per_degree() < 1.0001
}

test "a gauge prints as it was written" {
  word = each("10", "9.5", "46w", "53b")
  expect Gauge.parse(word)?.text() == word
}

test "a gauge above 30 has to be wound" {
  expect Gauge.parse(each("26", "30", "30.5w", "200b")) is not none
  expect Gauge.parse(each("30.5", "46", "200")) is none
}

test "anything else isn't a gauge" {
  expect Gauge.parse(each("", "w", ".010", "-10", "4.9", "201", "46ww", "46x", "nan", "inf"))
    is none
}
