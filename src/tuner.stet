// Brings a guitar to pitch in rounds: listen to every string, share out the budget, turn every peg.
part tuner_terms

import tasks
import ./budget { Budget, Danger, Step, StringIndex }
import ./choice { Choice, choose_steps }
import ./direction
import ./note { Hertz }
import ./opening
import ./pace
import ./pegs { Pegs }
import ./plain { PlainTuning }
import ./plan { Plan }
import ./progress { Progress }
import ./restring { Restring }
import ./round { Round }
import ./setup { Setup }
import ./surprise
import ./tensions { Tensions, per_string }
import ./trail { Event, Trail }

// A pass is a series of rounds in which a peg that stalls is rested. The other strings can drag one
// back as fast as its peg brings it on, so that it only seems stalled. So there are more passes,
// until this many in a row have brought the guitar no nearer.
const max_wasted_passes = 2
const min_gain_pounds = 0.1

// Why every motor was stopped before the tuning was finished.
pub type Halt =
  | unsafe(Danger, Tensions)
  | unheard(StringIndex)
  | too_flat(StringIndex)
  | unconfirmed(StringIndex)
  | surprise(StringIndex)
  | interrupted

// `pitches` were heard after the last step. It has none for a string that couldn't be heard then.
pub data Outcome {
  pitches: [Hertz?; 6],
  halt: Halt?,
  trails: [Trail; 6] = [Trail.new(); 6],
  was_held_back: [Bool; 6] = [false; 6],  // by the limit on turning from its mark, at any time
}

type Tuner {
  setup: Setup,
  pitches: [Hertz?; 6],
  is_trusted: [Bool; 6] = [false; 6],
  trails: [Trail; 6] = [Trail.new(); 6],
  was_held_back: [Bool; 6] = [false; 6],
  is_coming_up: Bool,  // whether these are new strings, and the neck has yet to reach its minimum
}

pub fn tune(setup: Setup) -> Outcome {
  // A motor gets no command to turn if --only doesn't list its string.
  claim before Pegs.turn(string, _) { setup.is_to_be_tuned(string) }

  // Each round's budget is for this guitar, at pitches that were heard after the last step.
  claim before round.turn_pegs(budget, _) {
    has_listened_since_last_round()
      and last round.listen_to_all() returned pitches
      and is_budget_for(setup, budget, pitches)
  }

  // No round begins, and no tuning ends without a halt, once anything has gone wrong.
  claim before round.turn_pegs(_, _) { has_all_gone_well() and have_waits_gone_well() }
  claim if result.halt is none { has_all_gone_well() and have_waits_gone_well() }

  // No round begins if a string that isn't listed as slack is first heard over 650 cents flat.
  claim before round.turn_pegs(_, _) { has_begun() or has_first_heard_none_too_flat(setup) }
  claim before round.wait() { has_begun() or has_first_heard_none_too_flat(setup) }

  // No motor is trusted at first, and then just as each round and the pitches after it have shown.
  claim before round.turn_pegs(budget, _) { is_latest_trust(budget.is_trusted, [false; 6]) }
  claim before direction.trusted_after(spent, after) {
    last round.turn_pegs(_, _) returned turned
      and turned.budget == spent
      and has_listened_since_last_round()
      and last round.listen_to_all() returned pitches
      and every i in 0..6 {
        pitches[i] is some(pitch) and opening.is_reading_for(setup, after, i, pitch)
      }
  }

  // A budget has the minimum, and lets a peg loosen, just if there's no stretch or the neck has
  // been heard to reach it. The neck is weighed each time that the strings are heard.
  claim before round.turn_pegs(budget, _) {
    budget.limits.may_loosen == (setup.stretch is none or has_reached_minimum())
      and has_weighed_neck()
  }

  claim before round.wait() { has_weighed_neck() }
  claim before Setup.is_under_minimum(guitar, heard) {
    identical(guitar, setup) and was_last_heard(heard)
  }

  // The trails begin empty, and get each round's steps and each wait in turn, with the pitches that
  // were heard after it.
  claim before round.turn_pegs(_, _) { are_trails_up_to_date() }
  claim before round.wait() { are_trails_up_to_date() }
  claim before trail.extend(guitar, trails, events, heard) {
    identical(guitar, setup)
      and are_latest_trails(trails, [Trail.new(); 6])
      and is_news(events)
      and was_last_heard(heard)
  }

  claim if result.halt is none {
    are_trails_up_to_date() and are_latest_trails(result.trails, [Trail.new(); 6])
  }

  // With a stretch, no step could take a string past the peak or the note that it's rising to.
  claim before round.turn_pegs(budget, steps) {
    setup.stretch is none
      or (last Restring.headroom(_, trails) returned headroom
        and are_latest_trails(trails, [Trail.new(); 6])
        and every i in 0..6 { pace.stops_within(budget, steps, i, headroom[i]) })
  }

  // No step would leave a peg more than 90 degrees from its mark.
  claim before round.turn_pegs(_, steps) {
    last trail.extend(_, _, _, _) returned trails and every i in 0..6 {
      trails[i].mark is some(mark) and (mark.offset + steps[i]).abs() <= 9000
    }
  }

  claim ends_with_last_pitches(result)

  first_heard = tasks.uncanceled(forever, round.listen_to_all)
  var tuner = Tuner { setup, pitches: first_heard, is_coming_up: setup.stretch is not none }
  tuner.run() catch halt { return tuner.outcome(halt) }
  tuner.outcome(none)
}

fn Tuner.outcome(self, halt: Halt?) -> Outcome {
  Outcome { pitches: @pitches, halt, trails: @trails, was_held_back: @was_held_back }
}

fn Tuner.run(edit self) {
  _ = @open_budget()  // Any other reason not to begin comes first.
  if @setup.find_too_flat(@heard()) is some(string) { fail Halt.too_flat(string) }
  @trails = trail.extend(@setup, @trails, [:stepped(0); 6], @heard())

  if @setup.stretch is none {
    @follow(PlainTuning { setup: @setup })
  } else {
    @follow(Restring.new(@setup, @trails))
  }
}

fn Tuner.follow(edit self, take plan: any Plan) {
  loop {
    invariant @has_kept_track_since(old self)
    invariant has_all_gone_well() and have_waits_gone_well()
    invariant has_begun() or round.listen_to_all never called
    invariant are_trails_up_to_date()

    if plan.is_waiting() { @wait() } else { @run_passes(plan) }
    if not plan.advance(@trails) { return }
  }
}

// Leaves every motor still for a second. The strings are heard again even if it's cut short.
fn Tuner.wait(edit self) {
  _ = @open_budget()
  before = @tensions()
  was_whole = round.wait()
  @pitches = tasks.uncanceled(forever, round.listen_to_all)
  if not was_whole { fail Halt.interrupted }
  if surprise.find_surprise_in_wait(before, @tensions()) is some(string) {
    fail Halt.surprise(string)
  }

  @trails = trail.extend(@setup, @trails, [:waited; 6], @heard())
  _ = @open_budget()  // The neck may have sagged out of its range.
}

// Takes the strings through one move.
fn Tuner.run_passes(edit self, plan: any Plan) {
  var best = @distance(plan), wasted_passes = 0
  while wasted_passes < max_wasted_passes {
    invariant @has_kept_track_since(old self)
    invariant has_all_gone_well() and are_rounds_in_trails()
    invariant round.turn_pegs called or round.listen_to_all never called

    @run_pass(plan)
    if plan.has_arrived(@trails) { return }
    if @distance(plan) <= best - min_gain_pounds {
      best = @distance(plan)
      wasted_passes = 0
    } else {
      wasted_passes += 1
    }
  }
}

// This is in pounds, since a step that drags the other strings can add to the total in cents.
fn Tuner.distance(self, plan: any Plan) -> F64 {
  plan.pounds_to_go(@trails).pounds.sum(gap => gap.abs())
}

// Runs rounds until each string has arrived, has stalled, or has no room to move.
fn Tuner.run_pass(edit self, plan: any Plan) {
  start = plan.cents_to_go(@trails)
  var progress = per_string(string => Progress.new(start[string]))
  loop {
    invariant @has_kept_track_since(old self)
    invariant has_all_gone_well() and are_rounds_in_trails()
    invariant round.turn_pegs called or round.listen_to_all never called

    budget = @open_budget()
    is_stalled = per_string(string => progress[string].is_stalled())
    chosen = choose_steps(plan, @setup, budget, @trails, is_stalled)
    turned = @run_round(budget, chosen.steps)
    @record_round(chosen, turned)

    if turned.steps.all(step => step == 0) { return }
    for string, cents in plan.cents_to_go(@trails) {
      progress[string].record(turned.steps[string], cents, chosen.is_shortened)
    }

    if plan.should_end_pass(@trails, progress) { return }
  }
}

// Opens the next round's budget, or fails if no round may begin.
fn Tuner.open_budget(edit self) -> Budget {
  claim identical(self, Tuner { ..old self, is_coming_up: @is_coming_up })
  claim if succeeds {
    is_budget_for(@setup, result, @pitches) and result.is_trusted == @is_trusted
  }

  claim if succeeds { result.limits.may_loosen != @is_coming_up }
  claim @is_coming_up == (old @is_coming_up and not has_reached_minimum())
  claim if succeeds { Setup.is_under_minimum returned _ }
  claim before Setup.is_under_minimum(guitar, heard) {
    identical(guitar, old @setup) and are_all_heard_as(old @pitches, heard)
  }

  if not @setup.is_under_minimum(@heard()) { @is_coming_up = false }
  budget = opening.open_budget(@setup, @heard(), @is_trusted, @is_coming_up) catch Danger(danger) {
    fail Halt.unsafe(danger, @tensions())
  }

  if tasks.is_canceled() { fail Halt.interrupted }
  budget
}

// Turns the pegs and hears the strings again. It fails if anything went wrong.
fn Tuner.run_round(edit self, budget: Budget, wanted: [Step; 6]) -> Round {
  before = @tensions()

  // A round that has begun is finished even after a cancel, so that the last pitches are true ones.
  // Each of its waits has a time limit of its own.
  turned = tasks.uncanceled(forever, () => {
    finished = round.turn_pegs(budget, wanted)
    @pitches = round.listen_to_all()
    finished
  })

  @check_round(turned, before)
  @judge_motors(turned.budget)
  turned
}

fn Tuner.check_round(self, turned: Round, before: Tensions) {
  if turned.unconfirmed is some(string) { fail Halt.unconfirmed(string) }
  if surprise.find_surprise(turned.budget, before, @tensions()) is some(string) {
    fail Halt.surprise(string)
  }
}

// Stops for a motor that was heard to be on backward, and trusts those that were heard not to be.
fn Tuner.judge_motors(edit self, spent: Budget) {
  reading = opening.reading(@setup, @heard())
  if direction.find_backward(spent, reading) is some(string) { fail Halt.surprise(string) }
  @is_trusted = direction.trusted_after(spent, reading)
}

// It's inline so that the proofs of `tune` can follow it.
inline fn Tuner.record_round(edit self, chosen: Choice, turned: Round) {
  marks = per_string(string => @trails[string].peg_mark())
  @trails = trail.extend(@setup, @trails, per_string(i => Event.stepped(turned.steps[i])), @heard())
  @was_held_back = per_string(i => {
    @was_held_back[i] or marks[i].has_held_back(chosen.before_limit[i], @trails[i].peg_mark())
  })
}

// Without every string's pitch the neck's load is unknown, so nothing can go on.
fn Tuner.heard(self) -> [Hertz; 6] {
  claim if succeeds {
    every i in 0..6 { @pitches[i] is some(pitch) and identical(pitch, result[i]) }
  }

  if @pitches.find_where(pitch => pitch is none) is some(string) { fail Halt.unheard(string) }
  per_string(string => @pitches[string] else panic("every string was heard"))
}

fn Tuner.tensions(self) -> Tensions { @setup.tensions_at(@heard()) }
