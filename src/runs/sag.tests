// New strings that sag, in a round or in a wait.
import sim
import ../bench/faults { NewStrings, Sag, Sagging, Sags }
import ../bench/generated { OddRestring, weakest_sound_grip }
import ../bench/onlooker { Ending, all_in_tune, all_in_tune_but, watch_sagging }
import ../bench/simulated { guitar_at, motors }
import ../budget { StringIndex }
import ../guitars { Chosen, flat, fresh, restring_setup, with_only }
import ../pegs { Pegs }
import ../setup { Setup }
import ../simulator { Guitar, Simulated }
import ../tensions { per_string }
import ../tuner { Halt }

type Tenths = Int where 0 <= it <= 30

type SagCents = Int where 0 <= it <= 30

fn only_third(sag: Sag) -> [Sag; 6] {
  per_string(i => if i == 3 { sag } else { Sag {} })
}

test "a string that sags in the rest is stretched again by itself, for three tries in all"
    with Simulated = guitar_at(flat), Pegs = motors {
  (bad_rests, holds, verdict) = each((1, 2, "in tune"), (2, 3, "in tune"), (3, 3, "WON'T HOLD"))
  sag = Sag { per_wait: List.filled(2 * bad_rests, each(5.0, 30.0)) }
  expect watch_sagging(restring_setup(), only_third(sag))
    == Ending { halt: none, verdicts: all_in_tune_but(3, verdict), holds: [1, 1, 1, holds, 1, 1] }
}

test "a string that first sags in the third rest still has tries of its own"
    with Simulated = guitar_at(flat), Pegs = motors {
  var sags = only_third(Sag { per_wait: List.filled(10, 10.0) })
  sags[0].per_wait = [0.0, 0.0, 0.0, 0.0, 0.0, 10.0, 0.0, 10.0]
  expect watch_sagging(restring_setup(), sags)
    == Ending { halt: none, verdicts: all_in_tune_but(3, "WON'T HOLD"), holds: [3, 1, 1, 3, 1, 1] }
}

test "strings that sag as fast as they may, and then stop, end in tune"
    with Simulated = guitar_at(fresh), Pegs = motors {
  sag = Sag { per_round: 3.0, rounds: 80, per_wait: [30.0, 30.0] }
  expect watch_sagging(restring_setup(max_total: each(106.0, 120.0)), [sag; 6]).verdicts
    == all_in_tune
}

test "a string that never stops sagging is reported, and the others finish"
    with Simulated = guitar_at(flat), Pegs = motors {
  (per_round, verdict) = each((1.0, "WON'T HOLD"), (3.0, "WON'T SETTLE"))
  sag = Sag { per_round, per_wait: List.filled(6, 10.0 * per_round) }
  ending = watch_sagging(restring_setup(), only_third(sag))
  expect ending.halt is none and ending.verdicts == all_in_tune_but(3, verdict)
}

test "a string that won't hold doesn't get the sound ones left flat"
    with Simulated = (Guitar { ..guitar_at(fresh), flex: 0.03 }), Pegs = motors {
  ending = watch_sagging(restring_setup(), only_third(Sag { per_wait: List.filled(18, 20.0) }))
  expect ending.halt is none and ending.verdicts == all_in_tune_but(3, "WON'T HOLD")
}

test "any sound strings end in tune beside one that sags in every wait" (
  odd: OddRestring,
  string: StringIndex,
  cents: SagCents,
) {
  set_time_limit(120s)
  sags =
    per_string(i => Sag { per_wait: List.filled(if i == string { 100 } else { 0 }, F64(cents)) })
  with Simulated = odd.guitar(weakest_sound_grip), Pegs = motors {
    verdicts = watch_sagging(Setup { ..odd.setup(), min_total: 0.0 }, sags).verdicts
    expect verdicts == all_in_tune_but(string, verdicts[string])
  }
}

// The neck has room for 30 cents of sag below the tuning, but not below the dips.
test "strings that wait at their dips come up before their sag can take the neck under its minimum"
    with Simulated = guitar_at(flat), Pegs = motors {
  sag = each(
    Sag { per_wait: List.filled(8, 30.0) },
    Sag { per_round: 1.0, per_wait: List.filled(8, 10.0) },
  )
  expect watch_sagging(restring_setup(99.5, 107.0), [sag; 6]).halt is none
}

test "a neck that has been in its range stops the run if it sags back under its minimum"
    with Simulated = guitar_at(fresh), Pegs = motors {
  sags = Sags { each: [Sag { per_wait: [0.0, 30.0] }; 6] }
  outcome = with Sagging = sags, Pegs = (NewStrings {}) { tuner.tune(restring_setup(101.0)) }
  expect outcome.halt is some(:unsafe(:neck_too_slack, _))
}

test "a string that falls or rises in a wait by more than sag can explain stops the run"
    with Simulated = guitar_at(flat), Pegs = motors {
  cents = each(40.0, -6.0)
  sag = Sag { per_wait: if each(true, false) { [cents] } else { [0.0, cents] } }
  ending = watch_sagging(restring_setup(), only_third(sag))
  expect ending.halt == Halt.surprise(3) and ending.verdicts == List.filled(6, "UNFINISHED")
}

// The three wound strings are fresh, or else all six are. The top one never sags.
test "the neck's spring back from sag in a hold doesn't stop a restring" {
  flex = each(0.05, 0.1)
  (start, listed, count) = each(("A1,D2,G2,G3,B3,E4", "6,5,4", 3), (fresh, "6,5,4,3,2,1", 6))
  sags = per_string(i => Sag { per_wait: if i < min(count, 5) { [30.0] } else { [] } })
  with Simulated = (Guitar { ..guitar_at(start), flex, sag_flex: flex }), Pegs = motors {
    ending = watch_sagging(with_only(restring_setup(), listed), sags)
    expect ending.halt is none and ending.verdicts[..count] == all_in_tune[..count]
  }
}

// A slack string that's left alone can still be dragged silent. There's no onlooker, which would
// blame a peg if the others' creep lifted its string past its note.
test "no sag stops the run as it springs the neck back, whichever strings are listed" (
  odd: OddRestring,
  chosen: Chosen,
  per_round: [Tenths; 6],
  per_wait: [[SagCents; 2]; 6],
) {
  set_time_limit(120s)
  sags = per_string(i => Sag {
    per_round: F64(per_round[i]) / 10.0,
    rounds: 40,
    per_wait: per_wait[i].map(cents => F64(cents)),
  })

  guitar = odd.guitar(weakest_sound_grip)
  setup = Setup { ..odd.setup(), min_total: 0.0, only: chosen.set() }
  with Simulated = (Guitar { ..guitar, sag_flex: guitar.flex }), Pegs = motors {
    outcome = with Sagging = (Sags { each: sags }), Pegs = (NewStrings {}) {
      always(() => Simulated.true_tensions().total() <= setup.max_total, () => tuner.tune(setup))
    }

    expect outcome.halt is none | some(:unheard(_))
  }
}

// There's no minimum, since sag alone may take a neck under one.
test "no sag stops the run" (
  odd: OddRestring,
  per_round: [Tenths; 6],
  rounds: u8,
  per_wait: [[Tenths; 4]; 6],
) {
  set_time_limit(120s)
  sags = per_string(i => Sag {
    per_round: F64(per_round[i]) / 10.0,
    rounds: Int(rounds),
    per_wait: per_wait[i].map(cents => F64(cents)),
  })

  with Simulated = odd.guitar(weakest_sound_grip), Pegs = motors {
    expect watch_sagging(Setup { ..odd.setup(), min_total: 0.0 }, sags).halt is none
  }
}
