// How the watch of a job that was already running ended.

// `samples` leaves out those that were taken early.
pub data Visit { named: List<Named>, samples: Size }

// A process that the user named, as the watch left it.
pub data Named { pid: Int, has_ended: Bool }

pub fn Visit.is_over(self) -> Bool { @named.all(process => process.has_ended) }
