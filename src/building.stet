// How far construction has got, one milestone at a time.
import ./calendar { Day, Days }
import ./events { Refusal }
import ./terms { Milestone, have_distinct_names }

// A payment notice can't be written down without the certificate that it follows.
pub type Work = awaited | certified(on: Day) | called(certified: Day, notice: Day)

pub data Stage { promised: Day, work: Work = :awaited }

pub fn Stage.days_late(self, today: Day) -> Int {
  if @work is :awaited { max(0, today.days_since(@promised)) } else { 0 }
}

// The stages are by milestone name, in the contract's order.
pub type Building { pub readonly stages: Map<Text, Stage> }

internal fn Building.new(milestones: [Milestone]) -> Building {
  claim every _, stage in result.stages { stage.work is :awaited }
  claim if have_distinct_names(milestones) { result.is_promised_as(milestones) }

  var stages = Map<Text, Stage>()
  for milestone in milestones {
    stages[milestone.name] = Stage { promised: milestone.promised }
  }

  Building { stages }
}

pub spec fn Building.work(self, milestone: Str) -> Work {
  if @stages.get(milestone) is some(stage) { stage.work } else { :awaited }
}

// The work on every other milestone is as it was `before`.
internal spec fn Building.keeps_other_work_of(self, before: Building, milestone: Str) -> Bool {
  every name: Text { name == milestone or @work(name) == before.work(name) }
}

internal fn Building.certify(edit self, milestone: Str, today: Day) {
  claim if fails { identical(self, old self) }

  edit stage = @stages.get(milestone) else fail Refusal.unknown_milestone
  if stage.work is not :awaited { fail Refusal.already_certified }
  stage.work = :certified(today)
}

// Returns why notice can't be given for this milestone, or none if it can.
pub fn Building.call_refusal(self, milestone: Str) -> Refusal? {
  stage = @stages.get(milestone) else return :unknown_milestone
  match stage.work {
    :awaited => :not_certified
    :certified(_) => none
    :called(_, _) => :already_called
  }
}

// Records the notice that calls for a milestone's installments.
internal fn Building.call(edit self, milestone: Str, today: Day) {
  require @call_refusal(milestone) is none

  if edit @stages.get(milestone) is some(stage) and stage.work is :certified(day) {
    stage.work = :called(day, today)
  }
}

// Moves the promised day of this milestone, and of every one after it.
internal fn Building.postpone(edit self, milestone: Str, days: Days) {
  claim fails == not (old @stages).has(milestone)
  claim if succeeds { @is_postponed_from(old self, milestone, days) }
  claim if fails { identical(self, old self) }

  if not @stages.has(milestone) { fail Refusal.unknown_milestone }
  var is_moved = false
  spec was = @stages.entry_list()
  for name, edit stage in @stages {
    invariant is_moved == not _rest.has(milestone)
    invariant every at in 0..was.size {
      has_moved = not _rest.has(was[at].key)
        and any earlier in 0..=at { was[earlier].key == milestone }
      Int(@stages.entry_list()[at].value.promised) - Int(was[at].value.promised)
        == if has_moved { days } else { 0 }
    }

    if name == milestone { is_moved = true }
    if is_moved { stage.promised = stage.promised.plus(days) }
  }
}

// It has just these milestones, in this order and promised for these days.
pub spec fn Building.is_promised_as(self, milestones: [Milestone]) -> Bool {
  now = @stages.entry_list()
  now.size == milestones.size and every at, milestone in milestones {
    now[at].key == milestone.name and now[at].value.promised == milestone.promised
  }
}

// It has the same milestones as `before`, in the same order and promised for the same days.
pub spec fn Building.keeps_promises_of(self, before: Building) -> Bool {
  now = @stages.entry_list()
  was = before.stages.entry_list()
  now.size == was.size and every at in 0..was.size {
    now[at].key == was[at].key and now[at].value.promised == was[at].value.promised
  }
}

// The same, except that this milestone and those after it are promised `days` later.
pub spec fn Building.is_postponed_from(self, before: Building, milestone: Str, days: Int) -> Bool {
  now = @stages.entry_list()
  was = before.stages.entry_list()
  now.size == was.size and every at in 0..was.size {
    is_moved = any earlier in 0..=at { was[earlier].key == milestone }
    now[at].key == was[at].key
      and Int(now[at].value.promised) - Int(was[at].value.promised)
        == if is_moved { days } else { 0 }
  }
}

// Returns the earliest promised day of the work that isn't certified, or none if it all is.
pub fn Building.oldest_promise(self) -> Day? {
  claim every _, stage in @stages {
    if stage.work is :awaited { result is some(day) and day <= stage.promised }
  }

  claim if result is some(day) {
    any _, stage in @stages { stage.work is :awaited and stage.promised == day }
  }

  var oldest: Day? = none
  for _, stage in @stages {
    if stage.work is :awaited { oldest = min(stage.promised, oldest else stage.promised) }
  }

  oldest
}

pub fn Building.days_late(self, today: Day) -> Int {
  promised = @oldest_promise() else return 0
  max(0, today.days_since(promised))
}

pub fn Building.is_late(self, milestone: Str, today: Day, more_than: Days) -> Bool {
  @stages.get(milestone) is some(stage) and stage.days_late(today) > more_than
}

pub fn Building.notice_day(self, milestone: Str) -> Day? {
  stage = try @stages.get(milestone)
  if stage.work is :called(_, notice) { notice } else { none }
}
