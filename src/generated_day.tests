// Generated days at the desk, on which day_checks compares the board with day_model.
import random
import ./board { Command }
import ./day_checks { Step, play }
import ./day_model { Client, Detail, Mishap, Room, Start, Therapist, TypedStatus, Typo, Visit }
import ./marks { Action }
import ./samples { DisplayWidth }

test "on any day, holds hold, no notice is stale and no overrun goes unread" (
  steps: List<Step>,
  width: DisplayWidth,
) {
  play(steps.first_items(100), width)
}

fn random_visit(edit rng: random.Rng) -> Visit {
  Visit {
    start: Start.all[rng.below(3)],
    is_long: rng.below(2) == 0,
    room: Room.all[rng.below(2)],
    therapist: Therapist.all[rng.below(2)],
    client: Client.all[rng.below(2)],
    status: TypedStatus.all[rng.below(6)],
  }
}

// Generated lists tend to be short, and it takes many steps to reach an overrun and then disturb
// it.
fn random_step(edit rng: random.Rng) -> Step {
  id = rng.below(3)
  visit = random_visit(edit rng)
  match rng.below(20) {
    0..=2 => :write(id, visit)
    3..=5 => :type_status(id, visit.status)
    6 => :delete(id)
    7 => :mistype(
      id,
      [
        Typo.bad_start,
        :bad_status,
        :cut_short,
        :lost_comma,
        :stray_quote,
        :id_taken(visit),
      ][rng.below(6)],
    )
    8 => :spoil(Mishap.all[rng.below(4)])
    9..=10 => :mend
    11..=14 => :wait([1, 6, 20, 200][rng.below(4)])
    15..=16 => :read_it
    17..=18 => :press(
      [
        Command.hold,
        :release,
        :release,
        :step(:forward),
        :turn_page(:forward),
        :show_timers,
      ][rng.below(6)]
    )
    else => :resize(12 + rng.below(69))
  }
}

test "the board follows the model on a long day" (seed: u64) {
  var rng = random.new(seed), steps = List<Step>()
  for _ in 0..150 { steps.push(random_step(edit rng)) }
  play(steps, 40)
}

test "the board follows the model while the desk keeps correcting overruns" (seed: u64) {
  var rng = random.new(seed), steps: List<Step> = [:wait(240)]
  for _ in 0..50 {
    id = rng.below(3)
    visit = Visit {
      ..random_visit(edit rng),
      status: [TypedStatus.started, :started_late][rng.below(2)],
    }

    detail = Detail.all[rng.below(6)]
    steps.push(if rng.below(4) == 0 { :write(id, visit) } else { :correct(id, detail, visit) })
    steps.push(random_step(edit rng))
  }

  play(steps, 80)
}

test "the board follows the model while the therapists mark and the desk edits" (
  seed: u64,
  width: DisplayWidth,
) {
  var rng = random.new(seed), steps = List<Step>()
  for _ in 0..30 {
    (id, action) = (rng.below(3), Action.all[rng.below(4)])
    steps.push(random_step(edit rng))
    steps.push(match rng.below(4) {
      0 => :write(id, random_visit(edit rng))
      1 => :correct(id, Detail.all[rng.below(6)], random_visit(edit rng))
      else => :wait([1, 20, 200][rng.below(3)])
    })

    steps.push(:wait(1))
    steps.push(if rng.below(2) == 0 { :press(:mark(action)) } else { :find_and_press(id, action) })
  }

  play(steps, width)
}

test "the board follows the model while the therapists keep clearing" (
  seed: u64,
  width: DisplayWidth,
) {
  var rng = random.new(seed), steps = List<Step>()
  for _ in 0..30 {
    for _ in 0..3 { steps.push(random_step(edit rng)) }
    if rng.below(4) == 0 {
      steps.push(:find_and_press(rng.below(3), Action.all[rng.below(4)]))
    }

    steps.extend([Step.wait(1), :press(:clear)])
  }

  play(steps, width)
}
