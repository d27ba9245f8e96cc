// Names the step that a command line belongs to.

// An interpreter's names, and those of its options that take a value. Each is a list of words.
data Interpreter {
  names: Text,
  settings: Text = "",  // The value is this word's rest or the next word, and isn't the script.
  scripts: Text = "",   // The same, but it's the script or its text.
  suffixed: Text = "",  // The value can only be this word's rest.
  texts: Text = "",     // With one of these, the command line has no path of a script.
  is_operand_text: Bool = false,
}

const interpreters: List<Interpreter> = [
  Interpreter {
    names: "bash dash ksh sh zsh",
    settings: "-o -O --rcfile --init-file",
    texts: "-c -s",
  },
  Interpreter {
    names: "awk gawk mawk",
    settings: "-F -v -W -i -l --assign --field-separator --include --load",
    scripts: "-f -e -E --file --source --exec",
    texts: "-e --source",
    is_operand_text: true,
  },
  Interpreter {
    names: "java",
    settings: "-D -cp -classpath --class-path --module-path --add-modules --add-opens --add-exports",
    scripts: "-jar --module",
    suffixed: "-X",
  },
  Interpreter { names: "lua", settings: "-l", scripts: "-e", texts: "-e" },
  Interpreter {
    names: "node",
    settings: "-r -C --require --import --loader",
    scripts: "--eval",
    texts: "-e -p --eval --print",
  },
  Interpreter {
    names: "perl",
    settings: "-I",
    scripts: "-e -E",
    suffixed: "-M -m -i -F -x -C -d",
    texts: "-e -E",
  },
  Interpreter { names: "php", settings: "-c -d -z", scripts: "-f -r", texts: "-r -B -R -E" },
  Interpreter { names: "python", settings: "-W -X", scripts: "-c -m", texts: "-c" },
  Interpreter {
    names: "ruby",
    settings: "-I -r -C -E",
    scripts: "-e",
    suffixed: "-F -i -x -W -K",
    texts: "-e",
  },
  Interpreter { names: "tclsh", settings: "-encoding" },
]

// An interpreter goes by its script too, since two scripts are two things to mend.
pub fn program_name(command: [Text]) -> Text? {
  program = last_name(try command.first())
  script = script_of(command) else return program
  "{program} {script.words.join(" ")}"
}

// Whether its name has a script's path or a module's name in it, as opposed to a script's text.
pub fn has_script_path(command: [Text]) -> Bool { script_of(command)?.is_text == false }

fn last_name(path: Str) -> Str { path.cut_last('/').1 else path }

// `words` is the arguments as far as the script.
data Script { words: List<Text>, is_text: Bool }

fn script_of(command: [Text]) -> Script? {
  program = last_name(try command.first())
  (try interpreters.first_where(it => it.is_called(program))).script(command[1..])
}

fn Interpreter.is_called(self, program: Str) -> Bool {
  @names.words().any(name => {
    program.strip_prefix(name) is some(version) and version.bytes.all(c => c.is_digit() or c == '.')
  })
}

// Settings are left out, since a loop may give one script another each time.
fn Interpreter.script(self, arguments: [Text]) -> Script? {
  var kept = List<Text>(), is_text = false, at = 0
  loop {
    word = try arguments.get(at)
    if not word.starts_with("-") and not word.starts_with("+") {
      return Script { words: kept + [word], is_text: is_text or @is_operand_text }
    }

    option = @option(word)
    if option.means_text { is_text = true }
    end = at + if option.takes_next { 2 } else { 1 }
    if option.role != :setting { kept.extend(arguments[at..min(end, arguments.size)]) }

    // A script can come in parts, as in `awk -f library -f script`.
    if option.role == :script and arguments.get(end) != word {
      return Script { words: kept, is_text }
    }

    at = end
  }
}

type Role = setting | script | other

data Option { role: Role = :other, takes_next: Bool = false, means_text: Bool = false }

// A word is one option, or a run of letters that ends at the first to take a value.
fn Interpreter.option(self, word: Str) -> Option {
  (name, value) = word.cut('=')
  var means_text = @texts.words().has(name)
  if @valued_option(name, has_value: value is not none) is some(option) {
    return Option { ..option, means_text }
  }

  if word.starts_with("--") { return Option { means_text } }
  for at in 1..word.size {
    letter = "-{Char(word[at])}"
    if @texts.words().has(letter) { means_text = true }
    if @valued_option(letter, has_value: at + 1 < word.size) is some(option) {
      return Option { ..option, means_text }
    }
  }

  Option { means_text }
}

fn Interpreter.valued_option(self, name: Str, has_value: Bool) -> Option? {
  if @settings.words().has(name) { return Option { role: :setting, takes_next: not has_value } }
  if @scripts.words().has(name) { return Option { role: :script, takes_next: not has_value } }
  if @suffixed.words().has(name) { Option {} } else { none }
}
