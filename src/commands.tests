expect program_name(["/usr/bin/grep", "-c", "word"]) == "grep"
expect program_name(["/usr/bin/python3.11", "-u", "split.py", "book"]) == "python3.11 -u split.py"
expect program_name(["sha256sum", "book"]) == "sha256sum"
expect program_name(["sh"]) == "sh"
expect program_name([]) is none

// Ways to run a script, from each interpreter's manual. VALUE is an option's value.
const usages: List<Text> = [
  "awk -F VALUE -v VALUE -f SCRIPT",
  "awk -FVALUE -vVALUE SCRIPT",
  "mawk -W VALUE -fSCRIPT",
  "gawk --assign VALUE --field-separator=VALUE --file=SCRIPT",
  "gawk -f library -f SCRIPT",
  "bash -euo VALUE -O VALUE SCRIPT",
  "bash --rcfile VALUE +x +o VALUE -ec SCRIPT",
  "sh -o VALUE -- SCRIPT",
  "java -cp VALUE -DVALUE SCRIPT",
  "java --add-opens VALUE -jar SCRIPT",
  "lua5.4 -l VALUE SCRIPT",
  "node -r VALUE --import=VALUE SCRIPT",
  "perl -w -I VALUE -IVALUE SCRIPT",
  "perl -Mfeature -i.save SCRIPT",
  "perl -laneSCRIPT",
  "perl -e prelude -e SCRIPT",
  "php -d VALUE -f SCRIPT",
  "python3 -uW VALUE -X VALUE SCRIPT",
  "python3 -WVALUE -m SCRIPT",
  "ruby -I VALUE -r VALUE SCRIPT",
  "tclsh -encoding VALUE SCRIPT",
]

data Use { script: Text, value: Text, arguments: List<Text> }

// A script's own arguments can be anything, though a second -e or -f would be the interpreter's.
fn Use.step(self, usage: Str) -> Text? {
  words = usage.words().map(word => {
    word.replace("VALUE", "v{@value}").replace("SCRIPT", "s{@script}")
  })

  program_name(words + ["book"] + @arguments)
}

test "a step goes by its script, whatever the options' values and the arguments" (a: Use, b: Use) {
  usage = each(usages)
  expect a.step(usage) == Use { ..b, script: a.script }.step(usage)
  if a.script != b.script {
    expect a.step(usage) != Use { ..a, script: b.script }.step(usage)
  }
}

expect program_name(["awk", "-v", "n=1", "-f", "count.awk", "book"]) == "awk -f count.awk"
expect program_name(["python3", "-W"]) == "python3"
expect program_name(["perl", "-e"]) == "perl -e"

test "any command line has a name" (arguments: List<Text>) {
  program = each("sh", "awk", "java", "perl")
  expect program_name([program] + arguments) is some(name) and name.starts_with(program)
}
