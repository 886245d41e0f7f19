// A guitar with motors on its pegs, for trying the tuner without hardware.
import tasks
import ./budget { Step, StringIndex }
import ./lists { Tuning }
import ./note { Hertz }
import ./pegs { Pegs }
import ./setup { Setup }
import ./steel { Steel }
import ./tensions { Tensions }

pub data Peg {
  grip: F64 = 0.4,      // a degree's effect, as a fraction of the most that the tuner allows for
  backlash: F64 = 2.0,  // how many degrees the gears turn freely when they change direction
  play: F64 = 0.0,      // how much of that is left before they tighten the string
}

pub data Guitar {
  setup: Setup,
  tensions: Tensions,
  pegs: [Peg; 6] = [Peg {}; 6],
  flex: F64 = 0.01,     // the fraction of one string's gain that each other string loses
  sag_flex: F64 = 0.0,  // the fraction of one string's sag that each other string gains
}

pub fn Guitar.new(setup: Setup, start: Tuning) -> Guitar {
  pitches = start.pitches()
  Guitar { setup, tensions: Tensions.of(i => Steel.new(setup.wire(i)).pounds_at(pitches[i])) }
}

fn Guitar.steel(self, string: StringIndex) -> Steel { Steel.new(@setup.wire(string)) }

fn Guitar.wind(edit self, string: StringIndex, degrees: F64) {
  edit peg = @pegs[string]
  play = (peg.play - degrees).clamp(0.0, peg.backlash)
  wound = degrees - (peg.play - play)
  peg.play = play

  gain = wound * peg.grip * @steel(string).pounds_per_degree()
  @tensions += Tensions.of(other => if other == string { gain } else { -@flex * gain })
}

fn Guitar.sag(edit self, string: StringIndex, cents: F64) {
  loss = @tensions.pounds[string] * (1.0 - F64(2.0).pow(-cents / 600.0))
  @tensions += Tensions.of(other => if other == string { -loss } else { @sag_flex * loss })
}

fn Guitar.pitch(self, string: StringIndex) -> Hertz? {
  @steel(string).pitch_at(@tensions.pounds[string])
}

fn Guitar.true_tensions(self) -> Tensions { @tensions }

pub shared port Simulated = Guitar { wind, sag, pitch, true_tensions }

pub data Motors {}

pub Motors is Pegs {
  // A step takes time and comes in parts, so that the motors' movements interleave.
  fn turn(self, string: StringIndex, step: Step) -> Pegs.turn {
    for _ in 0..2 {
      if tasks.sleep(10us * step.abs()) is not :woke { return :failed }
      Simulated.wind(string, F64(step) / 200.0)
    }

    :done
  }

  fn listen(self, string: StringIndex) -> Pegs.listen {
    if Simulated.pitch(string) is some(pitch) { :heard(pitch) } else { :silent }
  }
}
