import ./guitars { electric, stretched, with_only }
import ./refusal
import ./steel { Steel }
import ./tensions { strings }

fn peaks(setup: Setup) -> List<Int> { strings.map(string => Int(peak(setup, string))) }

test "a peak is lowered to spare the neck or its string a pound" {
  expect peaks(stretched(electric(), 100)) == [100, 100, 100, 100, 100, 100]
  expect peaks(stretched(electric(max_total: 106.0), 70)) == [63, 58, 62, 68, 70, 69]
  expect peaks(stretched(electric("E2,A2,D3,G3,B3,G4"))) == [50, 50, 50, 50, 50, 25]
}

// Ten cents are 0.227 lb on string 5, which is the tightest, and its dip is 0.290 lb.
test "a stretch is refused just if a peak of ten cents or a dip doesn't leave a pound" {
  expect refusal(stretched(electric(min_total: 102.35, max_total: 104.87))) is none
  expect refusal(stretched(electric(max_total: 104.86)))
    == "--stretch has no room for string 5: a peak of 10 cents would be within a pound of breaking it, or of the neck's maximum"
  expect refusal(stretched(electric(min_total: 102.36)))
    == "--stretch has no room for string 5: its dip would leave the neck less than a pound over its minimum"
  expect refusal(electric(min_total: 103.0, max_total: 104.0)) is none
}

test "the first string in the table is named, whichever it has no room for" {
  reason = refusal(stretched(electric(min_total: 102.5, max_total: 104.86))) else panic("accepted")
  expect reason.contains("string 6: its dip")
}

test "only a listed string's peak or dip can get the stretch refused" {
  setup = stretched(each(electric(max_total: 104.86), electric(min_total: 102.36)))
  expect refusal(with_only(setup, "6,4,3,2,1")) is none
  expect refusal(with_only(setup, "5,1")) == refusal(setup) and refusal(setup) is not none
}

// This goes by the simulator's physics, whose constants differ from the tuner's in the fifth place.
test "a peak is the last whole cent that leaves a pound" (asked: Stretch, room: u8, longer: u8) {
  guitar = Setup { ..electric("E2,A2,D3,G3,B3,G4"), scale: 25.0 + F64(longer) / 400.0 }
  setup = stretched(
    Setup { ..guitar, max_total: guitar.target().total() + 1.3 + F64(room) / 50.0 },
    asked,
  )
  expect refusal.find(setup) is none
  for string, cents in peaks(setup) {
    steel = Steel.new(setup.wire(string))
    pitch = setup.tuning.notes[string].pitch()
    others = setup.target().total() - steel.pounds_at(pitch)
    highest = min(steel.snaps_at_pounds(), setup.max_total - others) - 1.0
    pounds = [cents, cents + 1].map(up => steel.pounds_at(pitch * F64(2.0).pow(F64(up) / 1200.0)))
    expect cents <= asked and pounds[0] <= highest + 0.002
    expect cents == asked or pounds[1] > highest - 0.002
  }
}
