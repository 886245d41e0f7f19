const still = Event.stepped(0)
const up = Event.stepped(1)
const down = Event.stepped(-1)
const wait = Event.waited

fn trail_of(events: [(Event, Hertz)]) -> Trail {
  var trail = Trail.new()
  for (event, heard) in events { trail = trail.after(event, heard, is_peak: heard >= 113.0) }
  trail
}

test "a string is held at a pitch only if its peg then stays still through a wait" {
  expect trail_of([(up, 113.0), (still, 112.0), (wait, 111.0), (down, 109.0)]).held_at == 113.0
  expect trail_of([(up, 113.0), (each(up, down), 112.0), (wait, 111.0)]).held_at == 112.0
  expect trail_of([(up, 113.0), (still, 113.0)]).held_at is none
  expect trail_of([(up, 110.0), (wait, 113.0)]).held_at == 110.0
}

test "a later wait at a lower pitch doesn't undo a hold" {
  expect trail_of([(up, 113.0), (wait, 113.0), (down, 110.0), (wait, 110.0)]).held_at == 113.0
}

test "the lowest pitch is forgotten when the peg is commanded to loosen" {
  expect trail_of([(down, 109.0), (up, 110.0), (wait, 110.0)]).lowest == 109.0
  expect trail_of([(down, 109.0), (up, 111.0), (down, 110.0)]).lowest == 110.0
}

test "the lowest pitch is forgotten each time that the string is at its peak" {
  expect trail_of([(up, 100.0), (each(up, still), 113.0), (wait, 110.0)]).lowest == 110.0
  expect trail_of([(up, 113.0), (down, 109.0), (up, 113.0), (wait, 110.0)]).lowest == 110.0
  expect trail_of([(up, 113.0), (wait, 109.0), (up, 110.0)]).lowest == 109.0
}

test "the pitch before a rest only counts until the next round" {
  expect trail_of([(up, 110.0), (wait, 109.0)]).before_rest == 110.0
  expect trail_of([(up, 110.0), (wait, 109.0), (each(still, up), 110.0)]).before_rest is none
}

test "the gears have play from a loosening until a tightening" {
  expect trail_of([(down, 109.0), (still, 110.0), (wait, 110.0)]).has_play
  expect not trail_of([(down, 109.0), (up, 110.0)]).has_play
}
