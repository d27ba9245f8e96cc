// Names the step that a command line belongs to.
import ./scripts { ShellScript }

// An interpreter's names, and those of its options that take a value. Each is a list of words.
data Interpreter {
  names: Text,
  settings: Text = "",      // The value is this word's rest or the next word, and isn't the script.
  scripts: Text = "",       // The same, but it's the script or its text.
  suffixed: Text = "",      // The value can only be this word's rest.
  texts: Text = "",         // With one of these, the command line has the script's text.
  inputs: Text = "",        // With one of these, the script comes on standard input.
  operand: Source = :path,  // what the first operand is, with none of those
}

type Source = path | text | input

const shells = Interpreter {
  names: "bash dash ksh sh zsh",
  settings: "-o -O --rcfile --init-file",
  texts: "-c",
  inputs: "-s",
}

const interpreters: List<Interpreter> = [
  shells,
  Interpreter {
    names: "awk gawk mawk",
    settings: "-F -v -W -i -l --assign --field-separator --include --load",
    scripts: "-f -e -E --file --source --exec",
    texts: "-e --source",
    operand: :text,
  },
  Interpreter {
    names: "java",
    settings: "-D -cp -classpath --class-path --module-path --add-modules --add-opens --add-exports",
    scripts: "-jar --module",
    suffixed: "-X",
  },
  Interpreter { names: "lua", settings: "-l", scripts: "-e", texts: "-e" },
  Interpreter {
    names: "node",
    settings: "-r -C --require --import --loader",
    scripts: "--eval",
    texts: "-e -p --eval --print",
  },
  Interpreter {
    names: "perl",
    settings: "-I",
    scripts: "-e -E",
    suffixed: "-M -m -i -F -x -C -d",
    texts: "-e -E",
  },
  Interpreter { names: "php", settings: "-c -d -z", scripts: "-f -r", texts: "-r -B -R -E" },
  Interpreter { names: "python", settings: "-W -X", scripts: "-c -m", texts: "-c" },
  Interpreter {
    names: "ruby",
    settings: "-I -r -C -E",
    scripts: "-e",
    suffixed: "-F -i -x -W -K",
    texts: "-e",
  },
  Interpreter { names: "tclsh", settings: "-encoding" },
]

// What a command line says of the program that it runs.
pub data Program {
  name: Text,
  is_by_path: Bool,  // Its name has a script's path or a module's name, and not a script's text.
  script: ShellScript?,
}

// A process that's exiting has no command, and goes by the short name that Linux keeps for it.
pub fn Program.of(command: [Text], short_name: Str) -> Program {
  Program {
    name: program_name(command) else short_name,
    is_by_path: script_of(command)?.source == :path,
    script: shell_script(command),
  }
}

// An interpreter goes by its script too, since two scripts are two things to mend.
pub fn program_name(command: [Text]) -> Text? {
  program = last_name(try command.first())
  script = script_of(command) else return program
  "{program} {script.words.join(" ")}"
}

// Returns none unless it's a shell that reads its script from a file or from its input.
fn shell_script(command: [Text]) -> ShellScript? {
  if not shells.is_called(last_name(try command.first())) { return none }
  script = shells.script(command[1..]) else return :input
  match script.source {
    :path => :named(last_name(script.words.last() else panic("the path is the last word")))
    :text => none
    :input => :input
  }
}

fn last_name(path: Str) -> Str { path.cut_last('/').1 else path }

// `words` is the arguments as far as the script.
data Script { words: List<Text>, source: Source }

fn script_of(command: [Text]) -> Script? {
  program = last_name(try command.first())
  (try interpreters.first_where(it => it.is_called(program))).script(command[1..])
}

fn Interpreter.is_called(self, program: Str) -> Bool {
  @names.words().any(name => {
    program.strip_prefix(name) is some(version) and version.bytes.all(c => c.is_digit() or c == '.')
  })
}

// Settings are left out, since a loop may give one script another each time.
fn Interpreter.script(self, arguments: [Text]) -> Script? {
  var kept = List<Text>(), source: Source? = none, at = 0
  loop {
    word = try arguments.get(at)
    if not word.starts_with("-") and not word.starts_with("+") {
      return Script { words: kept + [word], source: source else @operand }
    }

    option = @option(word)
    source = option.source else source
    end = at + if option.takes_next { 2 } else { 1 }
    if option.role != :setting { kept.extend(arguments[at..min(end, arguments.size)]) }

    // A script can come in parts, as in `awk -f library -f script`.
    if option.role == :script and arguments.get(end) != word {
      return Script { words: kept, source: source else :path }
    }

    at = end
  }
}

type Role = setting | script | other

data Option { role: Role = :other, takes_next: Bool = false, source: Source? = none }

// A word is one option, or a run of letters that ends at the first to take a value.
fn Interpreter.option(self, word: Str) -> Option {
  (name, value) = word.cut('=')
  var source = @source_with(name)
  if @valued_option(name, has_value: value is not none) is some(option) {
    return Option { ..option, source }
  }

  if word.starts_with("--") { return Option { source } }
  for at in 1..word.size {
    letter = "-{Char(word[at])}"
    source = @source_with(letter) else source
    if @valued_option(letter, has_value: at + 1 < word.size) is some(option) {
      return Option { ..option, source }
    }
  }

  Option { source }
}

fn Interpreter.source_with(self, option: Str) -> Source? {
  if @texts.words().has(option) {
    :text
  } else if @inputs.words().has(option) {
    :input
  } else {
    none
  }
}

fn Interpreter.valued_option(self, name: Str, has_value: Bool) -> Option? {
  if @settings.words().has(name) { return Option { role: :setting, takes_next: not has_value } }
  if @scripts.words().has(name) { return Option { role: :script, takes_next: not has_value } }
  if @suffixed.words().has(name) { Option {} } else { none }
}
