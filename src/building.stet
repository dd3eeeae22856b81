// How far construction has got, one milestone at a time.
import ./calendar { Day, Days }
import ./events { Refusal }
import ./terms { Milestone }

// A payment notice can't be written down without the certificate that it follows.
pub type Work = awaited | certified(on: Day) | called(certified: Day, notice: Day)

pub data Stage { promised: Day, work: Work = :awaited }

pub fn Stage.days_late(self, today: Day) -> Int {
  if @work is :awaited { max(0, today.days_since(@promised)) } else { 0 }
}

// The stages are by milestone name, in the contract's order.
pub type Building { pub readonly stages: Map<Text, Stage> }

pub fn Building.new(milestones: [Milestone]) -> Building {
  claim every _, stage in result.stages { stage.work is :awaited }

  var stages = Map<Text, Stage>()
  for milestone in milestones {
    stages[milestone.name] = Stage { promised: milestone.promised }
  }

  Building { stages }
}

pub spec fn Building.work(self, milestone: Str) -> Work {
  if @stages.get(milestone) is some(stage) { stage.work } else { :awaited }
}

pub fn Building.certify(edit self, milestone: Str, today: Day) {
  edit stage = @stages.get(milestone) else fail Refusal.unknown_milestone
  if stage.work is not :awaited { fail Refusal.already_certified }
  stage.work = :certified(today)
}

// Returns why notice can't be given for this milestone, or none if it can.
pub fn Building.call_refusal(self, milestone: Str) -> Refusal? {
  stage = @stages.get(milestone) else return :unknown_milestone
  match stage.work {
    :awaited => :not_certified
    :certified(_) => none
    :called(_, _) => :already_called
  }
}

// Records the notice that calls for a milestone's installments.
pub fn Building.call(edit self, milestone: Str, today: Day) {
  require @call_refusal(milestone) is none

  if edit @stages.get(milestone) is some(stage) and stage.work is :certified(day) {
    stage.work = :called(day, today)
  }
}

// Moves the promised day of this milestone, and of every one after it.
pub fn Building.postpone(edit self, milestone: Str, days: Days) {
  if not @stages.has(milestone) { fail Refusal.unknown_milestone }
  var is_moved = false
  for name, edit stage in @stages {
    if name == milestone { is_moved = true }
    if is_moved { stage.promised = stage.promised.plus(days) }
  }
}

// Returns the earliest promised day of the work that isn't certified, or none if it all is.
pub fn Building.oldest_promise(self) -> Day? {
  claim every _, stage in @stages {
    if stage.work is :awaited { result is some(day) and day <= stage.promised }
  }

  claim if result is some(day) {
    any _, stage in @stages { stage.work is :awaited and stage.promised == day }
  }

  var oldest: Day? = none
  for _, stage in @stages {
    if stage.work is :awaited { oldest = min(stage.promised, oldest else stage.promised) }
  }

  oldest
}

pub fn Building.days_late(self, today: Day) -> Int {
  promised = @oldest_promise() else return 0
  max(0, today.days_since(promised))
}

pub fn Building.is_late(self, milestone: Str, today: Day, more_than: Days) -> Bool {
  @stages.get(milestone) is some(stage) and stage.days_late(today) > more_than
}

pub fn Building.notice_day(self, milestone: Str) -> Day? {
  stage = try @stages.get(milestone)
  if stage.work is :called(_, notice) { notice } else { none }
}
