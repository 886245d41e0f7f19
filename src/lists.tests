import ./guitars { standard }

test "a tuning is exactly six notes" {
  expect Tuning.read("E2, A2, D3, G3, B3, E4")?.text() == standard
  expect Tuning.read(each("", "E2,A2,D3,G3,B3", "E2,A2,D3,G3,B3,E4,", "E2,A2,D3,G3,B3,X4")) is none
}

test "listed strings are different numbers from 1 to 6, in any order" {
  expect StringSet.read("1")?.is_listed == [false, false, false, false, false, true]
  expect StringSet.read("2, 6")?.is_listed == [true, false, false, false, true, false]
  expect StringSet.read("1,6,2,5,3,4")?.text() == "6,5,4,3,2,1"
  expect StringSet.read(each("", "0", "7", "-1", "+1", "1.0", "61", "6 1", "1,", "1,2,1", "E2"))
    is none
}
