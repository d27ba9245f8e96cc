import ./model { Event, Model, watcher, work_of }
import ./sample { take_sample }

data Run { system: Model, ledger: Ledger = Ledger.new(watcher), total: Counts = Counts {} }

fn Run.sample(edit self) -> List<Charge> {
  charges = @ledger.record(take_sample(edit @system, @ledger.processes(), :counts_and_files))
  for charge in charges { @total = @total.plus(charge.own).plus(charge.inherited) }
  charges
}

// Takes a sample after each list of events, and returns the last one's charges.
fn Run.play(edit self, scenes: [List<Event>]) -> List<Charge> {
  var charges = List<Charge>()
  for events in scenes {
    @system.apply(events)
    charges = @sample()
  }

  charges
}

test "a parent is charged only for what its child did after the child's last sample" {
  var run = Run { system: Model.new() }
  charges = run.play([
    [:fork(0), :work(1, 0), :work(1, 0), :work(1, 0)],
    [:work(1, 0), :exit(1), :reap(0), :work(0, 0), :work(0, 0)],
  ])

  expect charges[1] == Charge { own: work_of(2), inherited: work_of(1) }
  expect run.total == work_of(6)
}

test "a child that was never sampled is charged through its parent" {
  var run = Run { system: Model.new() }
  charges = run.play([[], [:fork(0), :work(1, 0), :exit(1), :reap(0)]])
  expect charges[1] == Charge { own: work_of(0), inherited: work_of(1) }
}

test "a child and a grandchild that finish together are charged once" {
  var run = Run { system: Model.new() }
  _ = run.play([
    [:fork(0), :fork(1), :work(1, 0), :work(2, 0)],
    [:exit(2), :reap(0), :exit(1), :reap(0)],
  ])

  expect run.total == work_of(2)
}

test "an orphan that's adopted and reaped between samples is charged once" {
  var run = Run { system: Model.new() }
  _ = run.play([
    [:become_subreaper(0), :fork(0), :fork(1), :fork(2), :work(3, 0)],
    [:exit(2), :reap(0), :exit(2), :reap(0)],
  ])

  expect run.total == work_of(1)
}

test "a thread that takes the main one's place is charged once" {
  var run = Run { system: Model.new() }
  _ = run.play([[:start_thread(0), :work(0, 1), :work(0, 1)], [:exec(0, 1), :work(0, 0)]])
  expect run.total == work_of(3)
}

fn check_charged_once(script: [Event]) {
  var run = Run { system: Model.new(script) }
  while not run.system.is_done() {
    _ = run.sample()
    expect run.total.beyond(work_of(run.system.works)) == Counts {}
  }

  run.system.finish()
  _ = run.sample()
  expect run.total.beyond(work_of(run.system.works)) == Counts {}
  if not run.system.has_dropped_counts { expect run.total == work_of(run.system.works) }
}

test "every call is charged once, whenever things happen" (script: List<Event>) {
  check_charged_once(script)
}

test "a thread that can't be read for a moment is charged once" {
  var script: List<Event> = [:work(0, 0)]
  script.append(List.filled(each(0..30), :pause(1)))
  script.append([:toggle_denied(0), :pause(3), :toggle_denied(0)])
  script.append(List.filled(10, :pause(5)))
  check_charged_once(script)
}

test "every call of a long, busy job is charged once" (seed: u32) {
  check_charged_once(model.busy_script(seed))
}

// A sample has listed 4 as a child of 2 when both are replaced. If the new 4 were taken for the old
// 2's child, it would be read before its own parent from then on, and be seen in both as it's
// reaped.
test "a child and its parent that both reuse a pid within one sample are charged once" {
  (until_replaced, until_reaped) = (each(0..40), each(0..50))
  has_two_children: List<Event> = [:fork(0), :fork(0)]
  both_end: List<Event> = [:exit(2), :reap(0), :exit(0), :reap(0)]
  others_take_their_pids: List<Event> = [:fork(0), :fork(1), :work(2, 0)]
  new_child_is_reaped: List<Event> = [:exit(2), :reap(0)]
  check_charged_once(
    has_two_children
      + List.filled(until_replaced, Event.pause(1))
      + both_end
      + others_take_their_pids
      + List.filled(until_reaped, Event.pause(1))
      + new_child_is_reaped
  )
}
