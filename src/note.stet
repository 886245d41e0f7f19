// Notes and pitches, in equal temperament with A4 at 440 Hz.
import ./cents { cents_between_pitches }

// A pitch that a pickup could hear.
pub type Hertz = F64 where 1.0 <= it <= 20_000.0

// Counted from C0, up to B9.
type Semitones = Int where 0 <= it < 120

pub type Note { name: Text, semitones: Semitones }

const a4 = 57

table semitones_above_c(letter: u8) -> Int? {
  'c'  => 0
  'd'  => 2
  'e'  => 4
  'f'  => 5
  'g'  => 7
  'a'  => 9
  'b'  => 11
  else => none
}

// Reads a note with its octave, such as "E2", "F#3" or "Bb3".
pub fn Note.parse(word: Str) -> Note? {
  (letter, shift, digit) = match word.bytes {
    [letter, digit] => (letter, 0, digit)
    [letter, '#', digit] => (letter, 1, digit)
    [letter, 'b', digit] => (letter, -1, digit)
    else => return none
  }

  octave = Int(try digit.to_digit(10))
  natural = try semitones_above_c(letter.lower_ascii())
  Note { name: word, semitones: try Semitones.of(12 * octave + natural + shift) }
}

pub fn Note.text(self) -> Text { @name }

pub fn Note.pitch(self) -> Hertz { 440.0 * F64(2.0).pow(F64(@semitones - a4) / 12.0) }

// How sharp a pitch is of this note. It's negative if the pitch is flat.
pub fn Note.cents_off(self, pitch: Hertz) -> F64 { cents_between_pitches(@pitch(), pitch) }
