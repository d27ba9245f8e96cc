// Remembers the steps that were seen to ignore SIGCHLD, whose children's counts Linux discards.
import ./sample { Reading }

pub type Ignorers {
  short_names: Map<Text, Text> = Map(),  // by each step's program
  commandless: Set<Text> = Set(),        // those that went by a short name, for want of a command
}

pub fn Ignorers.new() -> Ignorers { Ignorers {} }

// `program` is the step that the reading belongs to.
pub fn Ignorers.add(edit self, program: Str, reading: Reading) {
  if not reading.status.ignores_sigchld { return }
  if reading.command.is_empty() and program == reading.status.name {
    @commandless.add(program)
  } else {
    _ = @short_names.get_or_insert(program, reading.status.name)
  }
}

// A script's children inherit the setting, and one that's only caught as it exits goes by "perl" or
// the like. That's the script over again, so it's left out.
pub fn Ignorers.programs(self) -> List<Text> {
  var programs = Set.of(@short_names.keys())
  programs.add_all(@commandless.difference(Set.of(@short_names.values())))
  programs.keys()
}
