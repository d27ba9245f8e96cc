// Names the step that a command line belongs to.

const interpreters: List<Text> = [
  "awk", "bash", "dash", "gawk", "java", "ksh", "lua", "mawk", "node", "perl", "php", "python",
  "ruby", "sh", "tclsh", "zsh",
]

// An interpreter goes by its script too, since two scripts are two things to mend.
pub fn program_name(command: [Text]) -> Text? {
  path = try command.first()
  program = path.cut_last('/').1 else path
  is_interpreter = interpreters.any(name => {
    program.strip_prefix(name) is some(version) and version.bytes.all(c => c.is_digit() or c == '.')
  })

  arguments = command[1..]
  if is_interpreter and arguments.find_where(word => not word.starts_with("-")) is some(script) {
    "{program} {arguments[..script + 1].join(" ")}"
  } else {
    program
  }
}
