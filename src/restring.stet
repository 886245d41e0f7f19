// Leads new strings up to their peaks, down to their dips and up to their notes, a move at a time.
part restring_gaps

import ./allowances { max_sag, reading_error }
import ./budget { Budget, Step, StringIndex }
import ./cents { cents_between_tensions }
import ./load { Load, pounds, round_down }
import ./pace
import ./plan { Plan }
import ./progress { Progress }
import ./setup { Setup }
import ./standing { Standing }
import ./stretch
import ./tensions { Tensions, per_string, strings }
import ./trail { Trail }

// Every motor is still for a hold and for a rest.
type Move = raise | hold | lower | settle | rest

// A string that's `due` is waiting for its turn to rise, and a `stretched` one for its turn to dip.
// A `stuck` one has missed its dip, and a `done` one has no part in this try. One that's
// `left_alone` has no part in any, and doesn't make room for the others.
type Stage = due | rising | stretched | dipping | settling | stuck | done | left_alone

const max_tries = 3

// Strings that dip again can drag others sharp in their turn, though by less each time.
const max_extra_dips = 4

pub type Restring {
  setup: Setup,
  move: Move = :raise,
  stages: [Stage; 6],
  tries: [Int; 6] = [1; 6],
  extra_dips: Int = 0,  // since the last rest
}

pub fn Restring.new(setup: Setup, trails: [Trail; 6]) -> Restring {
  stages = per_string(i => if setup.is_left_alone(i) { Stage.left_alone } else { Stage.due })
  var plan = Restring { setup, stages }
  plan.begin_move(trails)
  plan
}

pub Restring is Plan {
  fn is_waiting(self) -> Bool { @move is :hold | :rest }

  fn advance(edit self, trails: [Trail; 6]) -> Bool {
    now = Standing { setup: @setup, trails }
    match @move {
      :raise if @at(:rising).any(string => now.is_at_peak(string)) => {
        @move = :hold
        return true
      }
      :raise | :hold => for string in @at(:rising) { @stages[string] = :stretched }
      :lower => for string in @at(:dipping) {
        @stages[string] = if now.has_dipped(string) { :settling } else { :stuck }
      }
      :settle => {
        astray = (@at(:settling) + @at(:done)).filter(string => now.is_astray(string))
        if not astray.is_empty() and @extra_dips < max_extra_dips {
          for string in astray { @stages[string] = :stretched }
          @extra_dips += 1
        } else if @at(:done).all(string => now.is_near_note(string)) {
          @move = :rest
          return true
        }
      }
      :rest => {
        @give_next_tries(trails)
        if not @stages.has(:due) { return false }
        @extra_dips = 0
      }
    }

    @begin_move(trails)
    true
  }

  fn has_arrived(self, trails: [Trail; 6]) -> Bool {
    now = Standing { setup: @setup, trails }
    match @move {
      :raise => @at(:rising).all(string => now.is_at_peak(string))
      :lower => @at(:dipping).all(string => now.has_dipped(string))
      :settle => strings.all(i => @stages[i] is :done | :left_alone or now.is_near_note(i))
      :hold | :rest => true
    }
  }

  fn pounds_to_go(self, trails: [Trail; 6]) -> Tensions {
    @gaps_for_move(Standing { setup: @setup, trails }, is_stalled: [false; 6])
  }

  fn cents_to_go(self, trails: [Trail; 6]) -> [F64; 6] {
    heard = @setup.tensions_at(trail.pitches(trails))
    goal = heard + @pounds_to_go(trails)
    per_string(string => cents_between_tensions(heard.pounds[string], goal.pounds[string]))
  }

  fn gaps_for_round(self, budget: Budget, trails: [Trail; 6], is_stalled: [Bool; 6]) -> Tensions {
    now = Standing { setup: @setup, trails }
    @take_up_in_round(now, budget, @gaps_for_move(now, is_stalled), is_stalled)
  }

  fn stop_short(self, budget: Budget, trails: [Trail; 6], steps: [Step; 6]) -> [Step; 6] {
    pace.stop_short(budget, steps, @headroom(trails))
  }

  // A new string can lose ground while its peg rests. One that keeps sagging would leave its note
  // again, and the others could drag a slack one down until it's silent.
  fn should_end_pass(self, trails: [Trail; 6], progress: [Progress; 6]) -> Bool {
    cents = @cents_to_go(trails)
    (progress.any(each => each.is_stalled()) and @has_arrived(trails))
      or strings.any(string => progress[string].is_left_behind(cents[string]))
  }
}

fn Restring.at(self, stage: Stage) -> List<StringIndex> { strings.filter(i => @stages[i] == stage) }

// After a rest, a string that's off its note is due again, if it has a try left.
fn Restring.give_next_tries(edit self, trails: [Trail; 6]) {
  now = Standing { setup: @setup, trails }
  for string in 0..6 {
    if @stages[string] is :left_alone { continue }
    is_due = not now.is_near_note(string) and @tries[string] < max_tries
    @stages[string] = if is_due { :due } else { :done }
    if is_due { @tries[string] += 1 }
  }
}

// Strings wait at their dips until every one has had its turn. That leaves the most room for the
// others' peaks, and strings that come up together only drag each other down.
fn Restring.begin_move(edit self, trails: [Trail; 6]) {
  now = Standing { setup: @setup, trails }
  if @stages.has(:stretched) {
    @move = :lower
    for string in @next_to_dip(now) { @stages[string] = :dipping }
  } else if @stages.has(:due) {
    @move = :raise
    for string in @next_to_rise(now) { @stages[string] = :rising }
  } else {
    @move = :settle

    // If the others have dragged a finished string off its note, this move brings it back.
    for string in @at(:done) {
      if not now.is_near_note(string) { @stages[string] = :settling }
    }
  }
}

// Every string that's due first gets room to come up to its note.
fn Restring.next_to_rise(self, now: Standing) -> List<StringIndex> {
  to_notes = now.to_notes(@at(:due))
  needs = Tensions.of_some(
    @at(:due),
    string => max(now.gap_to_peak(string) - to_notes.pounds[string], 0.0),
  )
  take_turns(@at(:due), needs, now.room_above() - to_notes.total())
}

fn Restring.next_to_dip(self, now: Standing) -> List<StringIndex> {
  needs = Tensions.of(string => -now.gap_to_dip(string))
  take_turns(@at(:stretched), needs, now.room_below() - stretch.spare_pounds)
}

// As many of the waiting strings as there's room for. If that's none, the first goes by itself, and
// the others make room for it.
fn take_turns(waiting: [StringIndex], needs: Tensions, room: F64) -> List<StringIndex> {
  var chosen = List<StringIndex>(), left = max(room, 0.0)
  for string in waiting {
    if needs.pounds[string] > left { continue }
    chosen.push(string)
    left -= needs.pounds[string]
  }

  if chosen.is_empty() { [waiting[0]] } else { chosen }
}

// The most that its peg may add to each string: up to its peak in its turn, or else up to its note.
pub fn Restring.headroom(self, trails: [Trail; 6]) -> [Load; 6] {
  now = Standing { setup: @setup, trails }
  per_string(string => {
    cents = if @stages[string] is :rising { stretch.peak(@setup, string) } else { 0 }
    round_down(max(now.gap_to(string, F64(cents)), 0.0))
  })
}
