// Measures how far each peg turns unheard.
import ../budget { Step, StringIndex }
import ../note { Hertz }
import ../pegs { Pegs }

// Where each peg stands, and where it stood when its string was last heard to move. This goes by
// the commands and the answers alone, and shares nothing with the tuner's own marks.
pub data Protractor {
  ticks: [Int; 6] = [0; 6],
  marks: [(Int, Hertz)?; 6] = [none; 6],
  farthest: Int = 0,
}

fn Protractor.see_turn(edit self, string: StringIndex, step: Step) {
  @ticks[string] += step
  @farthest = max(@farthest, @from_mark(string).abs())
}

fn Protractor.from_mark(self, string: StringIndex) -> Int {
  (mark, _) = @marks[string] else panic("a peg turned before its string was heard")
  @ticks[string] - mark
}

fn Protractor.hear(edit self, string: StringIndex, pitch: Hertz) {
  if @marks[string] is some((_, marked)) and 1200.0 * (pitch / marked).log2().abs() <= 5.0 {
    return
  }

  @marks[string] = (@ticks[string], pitch)
}

fn Protractor.most_degrees(self) -> F64 { F64(@farthest) / 100.0 }

pub shared port Measured = Protractor { see_turn, hear, from_mark, most_degrees }

pub data MeasuredPegs {}

pub MeasuredPegs is Pegs {
  fn turn(self, string: StringIndex, step: Step) -> Pegs.turn {
    Measured.see_turn(string, step)
    Pegs.turn(string, step)
  }

  fn listen(self, string: StringIndex) -> Pegs.listen {
    :heard(pitch) = Pegs.listen(string) else return :silent
    Measured.hear(string, pitch)
    :heard(pitch)
  }
}
