// How far construction has got, one milestone at a time.
import ./calendar { Day }
import ./events { Refusal }
import ./terms { Milestone }

// A payment notice can't be written down without the certificate that it follows.
pub type Work = awaited | certified(on: Day) | called(certified: Day, notice: Day)

pub data Stage { promised: Day, work: Work = :awaited }

// The stages are by milestone name, in the contract's order.
pub type Building { pub readonly stages: Map<Text, Stage> }

pub fn Building.new(milestones: [Milestone]) -> Building {
  var stages = Map<Text, Stage>()
  for milestone in milestones {
    stages[milestone.name] = Stage { promised: milestone.promised }
  }

  Building { stages }
}

pub fn Building.certify(edit self, milestone: Str, today: Day) {
  edit stage = @stages.get(milestone) else fail Refusal.unknown_milestone
  if stage.work is not :awaited { fail Refusal.already_certified }
  stage.work = :certified(today)
}

// Records the notice that calls for a milestone's installments.
pub fn Building.call(edit self, milestone: Str, today: Day) {
  edit stage = @stages.get(milestone) else fail Refusal.unknown_milestone
  stage.work = match stage.work {
    :awaited => fail Refusal.not_certified
    :certified(day) => :called(day, today)
    :called(_, _) => fail Refusal.already_called
  }
}

pub fn Building.notice_day(self, milestone: Str) -> Day? {
  stage = try @stages.get(milestone)
  if stage.work is :called(_, notice) { notice } else { none }
}
