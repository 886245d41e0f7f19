fn hertz(word: Str) -> Text? { Note.parse(word).map(note => note.pitch().to_fixed(2)) }

test "notes have their published pitches" {
  expect hertz("A4") == "440.00"
  expect hertz("E2") == "82.41"
  expect hertz("e4") == "329.63"
  expect hertz("F#3") == "185.00"
  expect hertz("Bb3") == "233.08"
  expect hertz("b3") == "246.94"
  expect hertz("Cb4") == "246.94"
  expect hertz("C0") == "16.35"
  expect hertz("B9") == "15804.27"
}

test "anything else isn't a note" {
  expect Note.parse(each("", "E", "H2", "E#", "E10", "E-1", "Cb0", "B#9", "É2", "E2 ")) is none
}

test "a semitone is a hundred cents, and flat is negative" {
  a = Note.parse("A4") else panic("A4 is a note")
  expect a.cents_off(440.0) == 0.0
  expect a.cents_off(466.1638).to_fixed(1) == "100.0"
  expect a.cents_off(220.0) == -1200.0
}
