// Whole runs with --stretch, as an onlooker sees them.
import sim
import ./bench/faults { NewStrings, Sag, Sagging, Sags }
import ./bench/generated { OddRestring, weakest_sound_grip }
import ./bench/onlooker { Ending, all_in_tune, all_in_tune_but, watch, watch_sagging }
import ./bench/simulated { guitar_at, guitar_off_by, motors }
import ./guitars { Chosen, flat, fresh, restring_setup, standard, with_only }
import ./pegs { Pegs }
import ./simulator { Guitar, Peg, Simulated }
import ./tuner { Halt }

test "new strings are held once at their peaks, and come up to their notes"
    with Simulated = guitar_at(each(fresh, flat, standard)), Pegs = motors {
  expect watch(restring_setup())
    == Ending { halt: none, verdicts: all_in_tune, holds: List.filled(6, 1) }
  expect Pegs.turn.calls.last_items(6).all(call => call.args.step > 0)
}

test "a sharp string isn't let down until the neck is in its range, and then it stays there" {
  with Simulated = guitar_at("G2,D2,G2,C3,E3,A3"), Pegs = motors {
    expect watch(restring_setup(each(70.0, 102.0))).verdicts == all_in_tune
    expect Pegs.turn.calls.any(call => call.args.step < 0)
  }
}

test "strings rise together where the neck has room for all six peaks"
    with Simulated = guitar_at(flat), Pegs = motors {
  began = Clock.monotonic()
  expect watch(restring_setup(max_total: 110.3)).verdicts == all_in_tune
  expect Clock.monotonic() - began < 8s
}

test "strings take turns at their peaks and dips in the narrowest range that's accepted"
    with Simulated = guitar_at(each(fresh, standard, "F#2,A#2,D#3,F3,A3,D4")), Pegs = motors {
  setup = restring_setup(102.35, 104.87)
  expect setup.refusal() is none
  expect watch(setup) == Ending { halt: none, verdicts: all_in_tune, holds: List.filled(6, 1) }
}

test "sharp strings that fill the neck make room for the first peak"
    with Simulated = guitar_off_by([18.0; 6]), Pegs = motors {
  expect watch(restring_setup(max_total: 106.0)).verdicts == all_in_tune
}

// In a snug range, some strings come up to their notes while another is let down from its peak.
test "the strongest pegs don't pass a peak or a note as the neck springs back" {
  pegs = [Peg { grip: 1.0, backlash: 0.0 }; 6]
  guitar = Guitar { ..guitar_off_by([each(0.0, 18.0); 6]), pegs, flex: 0.1 }
  with Simulated = take guitar, Pegs = motors {
    expect watch(restring_setup(102.35, each(106.0, 120.0))).verdicts == all_in_tune
  }
}

test "any new strings whose pegs work end in tune" (odd: OddRestring) {
  set_time_limit(120s)
  expect odd.setup().refusal() is none
  with Simulated = odd.guitar(weakest_sound_grip), Pegs = motors {
    expect watch(odd.setup()).verdicts == all_in_tune
  }
}

test "a slack string with a weak peg isn't dragged silent on a very flexible neck" {
  var guitar = guitar_off_by([-830.0, -697.0, -899.0, -695.0, -697.0, -880.0])
  guitar.flex = 0.088
  for string, grip in [0.208, 0.352, 0.288, 0.208, 0.2, 0.904] {
    guitar.pegs[string] = Peg { grip, backlash: 0.0 }
  }

  with Simulated = take guitar, Pegs = motors {
    expect watch(restring_setup()).verdicts == all_in_tune
  }
}

test "strings that drag each other sharp in a snug range get as many dips as they need" {
  var guitar = guitar_off_by([145.0, 8.0, 175.0, 90.0, 48.0, 124.0])
  guitar.flex = 0.1
  pegs = [(0.256, 0.0), (1.0, 0.0), (0.2, 10.0), (0.552, 0.3), (0.84, 10.0), (1.0, 0.4)]
  for string, (grip, backlash) in pegs { guitar.pegs[string] = Peg { grip, backlash } }
  setup = Setup {
    ..restring_setup(102.384, guitar.tensions.total() + 0.026),
    stretch: 100,
    tolerance: 1.0,
  }

  with Simulated = take guitar, Pegs = motors { expect watch(setup).verdicts == all_in_tune }
}

fn only_third(sag: Sag) -> [Sag; 6] {
  per_string(i => if i == 3 { sag } else { Sag {} })
}

test "a string that sags in the rest is stretched again by itself, for three tries in all"
    with Simulated = guitar_at(flat), Pegs = motors {
  (bad_rests, holds, verdict) = each((1, 2, "in tune"), (2, 3, "in tune"), (3, 3, "WON'T HOLD"))
  sag = Sag { per_wait: List.filled(2 * bad_rests, each(5.0, 30.0)) }
  expect watch_sagging(restring_setup(), only_third(sag))
    == Ending { halt: none, verdicts: all_in_tune_but(3, verdict), holds: [1, 1, 1, holds, 1, 1] }
}

test "a string that first sags in the third rest still has tries of its own"
    with Simulated = guitar_at(flat), Pegs = motors {
  var sags = only_third(Sag { per_wait: List.filled(10, 10.0) })
  sags[0].per_wait = [0.0, 0.0, 0.0, 0.0, 0.0, 10.0, 0.0, 10.0]
  expect watch_sagging(restring_setup(), sags)
    == Ending { halt: none, verdicts: all_in_tune_but(3, "WON'T HOLD"), holds: [3, 1, 1, 3, 1, 1] }
}

test "strings that sag as fast as they may, and then stop, end in tune"
    with Simulated = guitar_at(fresh), Pegs = motors {
  sag = Sag { per_round: 3.0, rounds: 80, per_wait: [30.0, 30.0] }
  expect watch_sagging(restring_setup(max_total: each(106.0, 120.0)), [sag; 6]).verdicts
    == all_in_tune
}

// The neck has room for 30 cents of sag below the tuning, but not below the dips.
test "strings that wait at their dips come up before their sag can take the neck under its minimum"
    with Simulated = guitar_at(flat), Pegs = motors {
  sag = each(
    Sag { per_wait: List.filled(8, 30.0) },
    Sag { per_round: 1.0, per_wait: List.filled(8, 10.0) },
  )
  expect watch_sagging(restring_setup(99.5, 107.0), [sag; 6]).halt is none
}

test "a string that never stops sagging is reported, and the others finish"
    with Simulated = guitar_at(flat), Pegs = motors {
  (per_round, verdict) = each((1.0, "WON'T HOLD"), (3.0, "WON'T SETTLE"))
  sag = Sag { per_round, per_wait: List.filled(6, 10.0 * per_round) }
  ending = watch_sagging(restring_setup(), only_third(sag))
  expect ending.halt is none and ending.verdicts == all_in_tune_but(3, verdict)
}

test "a string that won't hold doesn't get the sound ones left flat"
    with Simulated = (Guitar { ..guitar_at(fresh), flex: 0.03 }), Pegs = motors {
  ending = watch_sagging(restring_setup(), only_third(Sag { per_wait: List.filled(18, 20.0) }))
  expect ending.halt is none and ending.verdicts == all_in_tune_but(3, "WON'T HOLD")
}

test "a string that falls or rises in a wait by more than sag can explain stops the run"
    with Simulated = guitar_at(flat), Pegs = motors {
  cents = each(40.0, -6.0)
  sag = Sag { per_wait: if each(true, false) { [cents] } else { [0.0, cents] } }
  ending = watch_sagging(restring_setup(), only_third(sag))
  expect ending.halt == Halt.surprise(3) and ending.verdicts == List.filled(6, "UNFINISHED")
}

// The three wound strings are fresh, or else all six are. The top one never sags.
test "the neck's spring back from sag in a hold doesn't stop a restring" {
  flex = each(0.05, 0.1)
  (start, listed, count) = each(("A1,D2,G2,G3,B3,E4", "6,5,4", 3), (fresh, "6,5,4,3,2,1", 6))
  sags = per_string(i => Sag { per_wait: if i < min(count, 5) { [30.0] } else { [] } })
  with Simulated = (Guitar { ..guitar_at(start), flex, sag_flex: flex }), Pegs = motors {
    ending = watch_sagging(with_only(restring_setup(), listed), sags)
    expect ending.halt is none and ending.verdicts[..count] == all_in_tune[..count]
  }
}

test "a neck that has been in its range stops the run if it sags back under its minimum"
    with Simulated = guitar_at(fresh), Pegs = motors {
  sags = Sags { each: [Sag { per_wait: [0.0, 30.0] }; 6] }
  outcome = with Sagging = sags, Pegs = (NewStrings {}) { tuner.tune(restring_setup(101.0)) }
  expect outcome.halt is some(:unsafe(:neck_too_slack, _))
}

type Tenths = Int where 0 <= it <= 30
type SagCents = Int where 0 <= it <= 30

// There's no minimum, since sag alone may take a neck under one.
test "no sag stops the run" (
  odd: OddRestring,
  per_round: [Tenths; 6],
  rounds: u8,
  per_wait: [[Tenths; 4]; 6],
) {
  set_time_limit(120s)
  sags = per_string(i => Sag {
    per_round: F64(per_round[i]) / 10.0,
    rounds: Int(rounds),
    per_wait: per_wait[i].map(cents => F64(cents)),
  })

  with Simulated = odd.guitar(weakest_sound_grip), Pegs = motors {
    expect watch_sagging(Setup { ..odd.setup(), min_total: 0.0 }, sags).halt is none
  }
}

// A slack string that's left alone can still be dragged silent. There's no onlooker, which would
// blame a peg if the others' creep lifted its string past its note.
test "no sag stops the run as it springs the neck back, whichever strings are listed" (
  odd: OddRestring,
  chosen: Chosen,
  per_round: [Tenths; 6],
  per_wait: [[SagCents; 2]; 6],
) {
  set_time_limit(120s)
  sags = per_string(i => Sag {
    per_round: F64(per_round[i]) / 10.0,
    rounds: 40,
    per_wait: per_wait[i].map(cents => F64(cents)),
  })

  guitar = odd.guitar(weakest_sound_grip)
  setup = Setup { ..odd.setup(), min_total: 0.0, only: chosen.set() }
  with Simulated = (Guitar { ..guitar, sag_flex: guitar.flex }), Pegs = motors {
    outcome = with Sagging = (Sags { each: sags }), Pegs = (NewStrings {}) {
      always(() => Simulated.true_tensions().total() <= setup.max_total, () => tuner.tune(setup))
    }

    expect outcome.halt is none | some(:unheard(_))
  }
}

test "any sound strings end in tune beside one that sags in every wait" (
  odd: OddRestring,
  string: StringIndex,
  cents: SagCents,
) {
  set_time_limit(120s)
  sags =
    per_string(i => Sag { per_wait: List.filled(if i == string { 100 } else { 0 }, F64(cents)) })
  with Simulated = odd.guitar(weakest_sound_grip), Pegs = motors {
    verdicts = watch_sagging(Setup { ..odd.setup(), min_total: 0.0 }, sags).verdicts
    expect verdicts == all_in_tune_but(string, verdicts[string])
  }
}
