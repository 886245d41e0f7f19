// Notices a string that has moved by more than a round's steps, or a wait's sag, can explain.
import ./allowances { max_creep, max_sag, reading_error }
import ./budget { Budget, StringIndex }
import ./load { pounds }
import ./tensions { Tensions, strings }

// Two readings may each be a cent out, and a new string may creep by a few more.
const max_drift = 2.0 * reading_error + max_creep

// The most that each string can be heard to gain with no peg's help: by its own drift, or as the
// neck springs back from these sags.
fn most_unturned_gains(before: Tensions, after: Tensions, sags: Tensions) -> Tensions {
  sprung = sags.flex_from_others() + (before + after) * reading_error
  Tensions.of(string => max(before.pounds[string] * max_drift, sprung.pounds[string]))
}

// Finds a string whose change the round's steps can't explain. Its motor may be on backward, or its
// gauge may be wrong, and then the budget's idea of the worst case doesn't hold.
pub fn find_surprise(spent: Budget, before: Tensions, after: Tensions) -> StringIndex? {
  rises = Tensions.of(string => pounds(spent.rises[string]))
  falls = Tensions.of(string => pounds(spent.falls[string]))
  gains = most_unturned_gains(before, after, before * max_creep)
  highest = before + rises + falls.flex_from_others() + gains
  lowest = before - falls - rises.flex_from_others() - before * max_drift
  strings.find_where(i => not (lowest.pounds[i] <= after.pounds[i] <= highest.pounds[i]))
}

// Finds a string that changed by more than sag can explain, while every motor was still.
pub fn find_surprise_in_wait(before: Tensions, after: Tensions) -> StringIndex? {
  highest = before + most_unturned_gains(before, after, most_sags(before, after))
  lowest = before - before * (max_drift + max_sag)
  strings.find_where(i => not (lowest.pounds[i] <= after.pounds[i] <= highest.pounds[i]))
}

// The most that each string can have sagged in a wait. That's more than it was heard to fall, since
// the others' sag lifts it too. So each bound is worked out again from the others', which brings it
// at least halfway to the least one every time.
fn most_sags(before: Tensions, after: Tensions) -> Tensions {
  falls = before - after + (before + after) * reading_error
  var sags = before * (max_creep + max_sag)
  for _ in 0..10 {
    bounds = falls + sags.flex_from_others()
    sags = Tensions.of(string => bounds.pounds[string].clamp(0.0, sags.pounds[string]))
  }

  sags
}
