// Runs that are stopped early by a danger, a silent string, a lost command or a cancel.
import sim
import tasks
import ../bench/faults { FlakyRig }
import ../bench/simulated { guitar_at, is_unharmed, motors, out_of_tune }
import ../guitars { all_slack, electric, flat, fresh, seesaw, standard, stretched, with_only }
import ../pegs { Pegs }
import ../simulator { Guitar, Peg, Simulated }
import ../tensions { per_string }
import ../tuner { tune }

test "a guitar that's already in danger isn't touched" {
  with Simulated = guitar_at(fresh), Pegs = motors {
    expect tune(electric(min_total: 80.0)).halt is some(:unsafe(:neck_too_slack, _))
    expect Pegs.turn never called
  }

  with Simulated = guitar_at("E2,A2,D3,G3,B3,A4"), Pegs = motors {
    expect tune(electric()).halt is some(:unsafe(:near_breaking(5), _))
    expect Pegs.turn never called
  }
}

test "a string that can't be heard stops them all" {
  var guitar = guitar_at(flat)
  guitar.tensions.pounds[4] = 0.0
  with Simulated = take guitar, Pegs = motors {
    expect tune(electric()).halt is some(:unheard(4))
    expect Pegs.turn never called
  }
}

test "a string that's left alone stops the run if it's silent or about to break" {
  var guitar = guitar_at(flat)
  is_silent = each(true, false)
  guitar.tensions.pounds[5] = if is_silent { 0.0 } else { 24.4 }
  with Simulated = take guitar, Pegs = motors {
    halt = tune(with_only(electric(), "6")).halt
    expect if is_silent {
      halt is some(:unheard(5))
    } else {
      halt is some(:unsafe(:near_breaking(5), _))
    }

    expect Pegs.turn never called
  }
}

test "an unconfirmed step is the last round's" with Simulated = guitar_at(flat), Pegs = motors {
  Pegs.turn.answer_next(each(:failed, :timed_out))
  expect tune(electric()).halt is some(:unconfirmed(_))
  expect Pegs.turn.calls.size == 6
}

test "the neck stays in range when commands are lost, late or unanswered" {
  set_time_limit(120s)
  setup = electric(min_total: 103.0, max_total: 106.0)
  with Simulated = (Guitar { ..guitar_at(seesaw), pegs: [Peg { grip: 1.0 }; 6] }), Pegs = motors {
    outcome = with Pegs = (FlakyRig {}) {
      always(() => is_unharmed(setup), () => simulate(() => tune(setup)))
    }

    expect outcome.halt is some(:unconfirmed(_) | :unheard(_)) or out_of_tune(setup) == []
  }
}

test "a restring keeps the neck in range when commands are reordered, lost, late or unanswered" {
  set_time_limit(120s)
  setup = stretched(electric(min_total: 102.0, max_total: 106.0), 10)
  with Simulated = (Guitar { ..guitar_at(standard), pegs: [Peg { grip: 1.0 }; 6] }), Pegs = motors {
    outcome = with Pegs = (FlakyRig {}) {
      always(() => is_unharmed(setup), () => simulate(() => tune(setup)))
    }

    expect outcome.halt is some(:unconfirmed(_) | :unheard(_)) or out_of_tune(setup) == []
  }
}

test "a cancel finishes the round, and gives the pitches after it"
    with Simulated = guitar_at(fresh), Pegs = motors {
  outcome = tasks.limit_waits(each(0ms, 20ms, 100ms, 500ms), () => tune(all_slack(electric())))
  expect outcome.halt is some(:interrupted)
  expect outcome.pitches == per_string(string => Simulated.pitch(string))
}
