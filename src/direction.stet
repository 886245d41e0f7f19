// Works out from a round's pitches which way each motor turns. Gears may have backlash, so a string
// that moves hasn't always been moved by its own peg: the neck's flex can do it too.
import ./allowances { creep_divisor, flex_divisor }
import ./budget { Budget, Reading, StringIndex, loosening_beside }
import ./tensions { per_string, strings }

// The motors to trust after this round, which ended at the reading `after`.
pub fn trusted_after(spent: Budget, after: Reading) -> [Bool; 6] {
  claim every i in 0..6 {
    result[i] == (spent.is_trusted[i] or direction(spent, after, i) is :right_way)
  }

  per_string(string => spent.is_trusted[string] or direction(spent, after, string) is :right_way)
}

// Finds a motor that has surely moved its own string against its step.
pub fn find_backward(spent: Budget, after: Reading) -> StringIndex? {
  strings.first_where(string => direction(spent, after, string) is :wrong_way)
}

type Direction = right_way | wrong_way | unknown

fn direction(spent: Budget, after: Reading, string: StringIndex) -> Direction {
  was_tightened = spent.rises[string] > 0
  if peg_went_other_way(most_heard(spent, spent.reading, after), string) {
    if was_tightened { :right_way } else { :wrong_way }
  } else if peg_went_other_way(most_heard(spent, after, spent.reading), string) {
    if was_tightened { :wrong_way } else { :right_way }
  } else {
    :unknown
  }
}

// The most by which each string can have been tighter at one reading than at the other, apart from
// creep. The spring back from the others' can outweigh a slack string's own. It's 0 for a string
// whose peg wasn't turned.
fn most_heard(spent: Budget, one: Reading, other: Reading) -> [Int; 6] {
  per_string(string => {
    own = spent.reading.high[string]
    creep = max(own, (spent.reading.high.sum() - own) / flex_divisor) / creep_divisor
    was_turned = spent.rises[string] + spent.falls[string] > 0
    if was_turned { one.high[string] - other.low[string] + creep } else { 0 }
  })
}

// Given the most that each string moved one way, whether this one's own peg took it the other way.
// The flex moves it by a tenth of what the other pegs do. But it also hides up to four tenths of
// that on their strings, so it's a sixth of what's heard from them.
fn peg_went_other_way(most: [Int; 6], string: StringIndex) -> Bool {
  (flex_divisor - 4) * -most[string] > most.sum(change => max(change, 0))
}

// Whether the strings could have gone from `start` to `end`, if each peg changed its own by
// `moved`. The rest of each change is the neck's flex, and the string's creep or the spring back
// from the others'.
spec fn could_have_led_to(start: [Int; 6], moved: [Int; 6], end: [Int; 6]) -> Bool {
  every i in 0..6 {
    rest = end[i] - start[i] - moved[i]
    tightening_beside = moved.sum() - moved[i] + loosening_beside(i, moved)
    creep = max(start[i], (start.sum() - start[i]) / 10) * 35 / 10_000  // three cents
    -tightening_beside - 10 * creep <= 10 * rest <= loosening_beside(i, moved) + 10 * creep
  }
}

// However the other motors turn, and whatever their backlash takes up.
pub proof fn no_motor_is_misjudged(
  spent: Budget,
  after: Reading,
  start: [Int; 6],
  moved: [Int; 6],
  end: [Int; 6],
  string: StringIndex,
) {
  require spent.could_start_at(start), spent.could_have_moved_either_way(moved)
  require could_have_led_to(start, moved, end)
  require every i in 0..6 { after.low[i] <= end[i] <= after.high[i] }

  claim match direction(spent, after, string) {
    :right_way => if spent.rises[string] > 0 { moved[string] > 0 } else { moved[string] < 0 }
    :wrong_way => if spent.rises[string] > 0 { moved[string] < 0 } else { moved[string] > 0 }
    :unknown => true
  }

  loosened = [-moved[0], -moved[1], -moved[2], -moved[3], -moved[4], -moved[5]]
  flex_is_allowed_for(loosened, most_heard(spent, spent.reading, after), string)
  flex_is_allowed_for(moved, most_heard(spent, after, spent.reading), string)
}

proof fn flex_is_allowed_for(moved: [Int; 6], most: [Int; 6], string: StringIndex) {
  require every i in 0..6 {
    (moved[i] == 0 and most[i] == 0)
      or 10 * moved[i] <= 10 * most[i] + moved.sum(change => max(change, 0)) - max(moved[i], 0)
  }

  claim if peg_went_other_way(most, string) { moved[string] < 0 }
}
