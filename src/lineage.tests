import ./model { Event, Model }

// The model's first process stands for init. Below it is a line of 2, 3, 4 and 5, and then 6.
fn family() -> Model {
  var system = Model.new()
  system.apply([:fork(0), :fork(1), :fork(2)])
  system.start_child()
  system
}

fn ids(pids: [Int]) -> List<ProcessId> { pids.map(pid => ProcessId { pid, start_time: pid - 1 }) }

fn order(named: [Int]) -> List<Int> {
  var system = family()
  in_descent(edit system, ids(named)).map(id => id.pid)
}

test "processes that are side by side bring in neither their parent nor their children" {
  expect order([4]) == [4]
  expect order([6, 3]) == [6, 3]
}

test "a named descendant comes after its ancestor, and after those between them" {
  expect order([3, 2]) == [2, 3]
  expect order([2, 5]) == [2, 3, 4, 5]
  expect order([5, 6, 3]) == [3, 4, 5, 6]
  expect order([4, 2, 5, 4]) == [2, 3, 4, 5]
}

test "one between them may end at any moment, and a stranger take its pid" {
  var system = family()
  system.apply([:become_subreaper(0)])
  (ending, line_after): (Event, List<Int>) = each((:exit(1), [2, 4, 5]), (:exit(2), [2, 5]))
  system.queue(List.filled(each(0..20), Event.pause(1)) + [ending, :reap(0), :fork(3)])
  found = in_descent(edit system, ids([5, 2]))
  expect found == ids([2, 3, 4, 5]) or found == ids(line_after)
}

test "a named process that has gone brings in nothing for the one that has its pid now" {
  var system = family()
  system.apply([:exit(4), :reap(0), :fork(3)])
  expect in_descent(edit system, ids([6, 2])) == ids([6, 2])
}
