// Proposes each round's steps, so that the strings arrive together. The budget has the last word.
import ./budget { Budget, Load, Step, max_step }
import ./tensions { Tensions, per_string }

// `gaps` is how much tension each string has yet to gain, or to lose if it's negative.
//
// The strings that go the same way each ask for the same fraction of their gap. A step is sized as
// if the peg had its greatest possible effect, so it falls short of the note and never passes it.
pub fn propose_steps(budget: Budget, gaps: Tensions) -> [Step; 6] {
  per_tick = Tensions.of(string => pounds(budget.limits.per_tick[string]))
  reach = per_tick * F64(max_step)
  to_gain = Tensions.of(string => max(gaps.pounds[string], 0.0))
  to_lose = to_gain - gaps
  gains = scale_to_fit(to_gain, pounds(budget.room_to_tighten()), reach)
  losses = scale_to_fit(to_lose, pounds(budget.room_to_loosen()), reach)
  shares = gains - losses

  per_string(string => {
    ticks = shares.pounds[string] / per_tick.pounds[string]
    ticks.to_int(-max_step, max_step) else panic("a share is within one step's reach")
  })
}

fn pounds(load: Load) -> F64 { F64(load) / 1e6 }

// Shrinks the gaps alike, until their total fits the room and each is within its motor's reach.
fn scale_to_fit(gaps: Tensions, room: F64, reach: Tensions) -> Tensions {
  var fraction = if gaps.total() > room { room / gaps.total() } else { 1.0 }
  for string, gap in gaps.pounds {
    if gap * fraction > reach.pounds[string] { fraction = reach.pounds[string] / gap }
  }

  gaps * fraction
}
