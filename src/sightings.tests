import ./scenes { at, opened }

// Adds a sample, with trails that have nothing in them.
fn Sightings.see(edit self, open: OpenFiles, reads: Transfers = Transfers {}) {
  var trails = Trails.new()
  @add(open, reads, [], edit trails)
}

test "a descriptor is compared with its last sighting, whatever its number held in between" {
  var sightings = Sightings.new()
  for descriptor in [at(50), at(100), at(7, file: 2)] { sightings.see(opened([descriptor])) }

  expect sightings.shifts(opened([at(600)])) == [Shift { then: at(100), now: at(600) }]
  expect sightings.shifts(opened([at(100)])).is_empty()
}

test "a move that one descriptor has shown isn't shown again by another" {
  var sightings = Sightings.new()
  sightings.see(opened([at(100), at(100)]))
  sightings.see(opened([at(200)]))
  expect sightings.shifts(opened([at(200), at(200)])).is_empty()
  expect sightings.shifts(opened([at(300), at(300)])) == [Shift { then: at(200), now: at(300) }]
}

test "the reads up to a first sighting count once it's seen to move, if they fit" {
  var sightings = Sightings.new()
  reads = Transfers { calls: 50, bytes: 500 }
  first = opened([at(100), at(90_000, file: 2), at(100, file: 3, access: :write_only)])
  for _ in 0..2 { sightings.see(first, reads) }

  second = opened([at(200), at(90_100, file: 2), at(200, file: 3, access: :write_only)])
  expect sightings.shifts(second).map(shift => shift.head_start.calls) == [10, 0, 0]
  sightings.see(second, reads)
  expect sightings.shifts(opened([at(300)])).map(shift => shift.head_start.calls) == [0]
}
