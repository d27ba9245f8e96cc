// Names the step that a command line belongs to.

// An interpreter's names, and those of its options that take a value. Each is a list of words.
data Interpreter {
  names: Text,
  settings: Text = "",  // The value is this word's rest or the next word, and isn't the script.
  scripts: Text = "",   // The same, but it's the script or its text.
  suffixed: Text = "",  // The value can only be this word's rest.
}

const interpreters: List<Interpreter> = [
  Interpreter { names: "bash dash ksh sh zsh", settings: "-o -O --rcfile --init-file" },
  Interpreter {
    names: "awk gawk mawk",
    settings: "-F -v -W -i -l --assign --field-separator --include --load",
    scripts: "-f -e -E --file --source --exec",
  },
  Interpreter {
    names: "java",
    settings: "-D -cp -classpath --class-path --module-path --add-modules --add-opens --add-exports",
    scripts: "-jar --module",
    suffixed: "-X",
  },
  Interpreter { names: "lua", settings: "-l", scripts: "-e" },
  Interpreter { names: "node", settings: "-r -C --require --import --loader", scripts: "--eval" },
  Interpreter { names: "perl", settings: "-I", scripts: "-e -E", suffixed: "-M -m -i -F -x -C -d" },
  Interpreter { names: "php", settings: "-c -d -z", scripts: "-f -r" },
  Interpreter { names: "python", settings: "-W -X", scripts: "-c -m" },
  Interpreter { names: "ruby", settings: "-I -r -C -E", scripts: "-e", suffixed: "-F -i -x -W -K" },
  Interpreter { names: "tclsh", settings: "-encoding" },
]

// An interpreter goes by its script too, since two scripts are two things to mend.
pub fn program_name(command: [Text]) -> Text? {
  path = try command.first()
  program = path.cut_last('/').1 else path
  interpreter = interpreters.first_where(it => it.is_called(program)) else return program
  words = interpreter.up_to_script(command[1..]) else return program
  "{program} {words.join(" ")}"
}

fn Interpreter.is_called(self, program: Str) -> Bool {
  @names.words().any(name => {
    program.strip_prefix(name) is some(version) and version.bytes.all(c => c.is_digit() or c == '.')
  })
}

// Returns the arguments as far as the script, or none if there isn't one. Settings are left out,
// since a loop may give one script another each time.
fn Interpreter.up_to_script(self, arguments: [Text]) -> List<Text>? {
  var kept = List<Text>(), at = 0
  loop {
    word = try arguments.get(at)
    if not word.starts_with("-") and not word.starts_with("+") { return kept + [word] }
    option = @option(word)
    end = at + if option.takes_next { 2 } else { 1 }
    if option.role != :setting { kept.extend(arguments[at..min(end, arguments.size)]) }

    // A script can come in parts, as in `awk -f library -f script`.
    if option.role == :script and arguments.get(end) != word { return kept }
    at = end
  }
}

type Role = setting | script | other

data Option { role: Role = :other, takes_next: Bool = false }

// A word is one option, or a run of letters that ends at the first to take a value.
fn Interpreter.option(self, word: Str) -> Option {
  (name, value) = word.cut('=')
  if @valued_option(name, has_value: value is not none) is some(option) { return option }
  if word.starts_with("--") { return Option {} }
  for at in 1..word.size {
    letter = "-{Char(word[at])}"
    if @valued_option(letter, has_value: at + 1 < word.size) is some(option) { return option }
  }

  Option {}
}

fn Interpreter.valued_option(self, name: Str, has_value: Bool) -> Option? {
  if @settings.words().has(name) { return Option { role: :setting, takes_next: not has_value } }
  if @scripts.words().has(name) { return Option { role: :script, takes_next: not has_value } }
  if @suffixed.words().has(name) { Option {} } else { none }
}
