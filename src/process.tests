import ./samples { sample }

expect sample(9, "ffmpeg -i council.mov out.mp4").command() == "ffmpeg"
expect sample(9, "python3.11 -u /srv/tiles.py north").command() == "python3.11 tiles.py"
expect sample(9, "python3 -m http.server").command() == "python3 http.server"
expect sample(9, "python3 -mhttp.server 8000").command() == "python3 http.server"
expect sample(9, "python3 -c print(password)").command() == "python3"
expect sample(9, "python3 -uc print(password)").command() == "python3"
expect sample(9, "python3 -W ignore menu.py").command() == "python3 menu.py"
expect sample(9, "python3").command() == "python3"
expect Process { ..sample(9, "ssh-agent"), executable: none }.command() == "ssh-agent"

test "a process is as favored as its most favored thread" {
  threads: Threads = [Thread { id: 9, nice: 10 }, Thread { id: 10, nice: 3 }]
  expect Process { ..sample(9, "ffmpeg"), threads }.nice() == 3
}

test "a process matches its program, its script and the command that it's remembered by" {
  script = Process { ..sample(9, "python3 -W ignore /srv/pay.py"), executable: "/bin/python3.11" }
  expect script.matches_command(
    each("python3", "/bin/python3.11", "pay.py", "./pay.py", "python3 pay.py")
  )
  expect script.matches_command(script.command())
  expect not script.matches_command(each("python", "pay", "python3 maps.py", "srv"))
}

test "a process matches a name that has spaces, or that the kernel has cut short" {
  expect Process { ..sample(9, "firefox"), name: "Web Content" }.matches_command("Web Content")
  expect Process { ..sample(9, "sh"), name: "end-of-year-acc" }.matches_command(
    "end-of-year-accounts"
  )
}

test "a script with a space in its name matches the command that runs it" {
  slash = each("", "/")
  script = Process { ..sample(9, "python3"), arguments: ["python3", "year end.py{slash}"] }
  expect script.matches_command(
    each("python3 year end.py", `python3 "year end.py"`, `python3 "year end.py/"`)
  )
}

table Piece | spelling: Str {
  word      | "year"
  extension | ".py"
  space     | " "
  slash     | "/"
  dash      | "-"
  quote     | "'"
}

test "whatever its arguments, it matches what the log and ps call it" (drawn: List<List<Piece>>) {
  program = sample(9, each("python3", "melt"))
  operands = drawn.map(pieces => spelled(pieces))
  running = Process { ..program, arguments: program.arguments + operands }
  expect running.matches_command(running.command().trim())
  expect running.matches_command(running.arguments.join(" ").trim())
}

test "a script whose name is only a quote matches the command that runs it" {
  script = Process { ..sample(9, "python3"), arguments: ["python3", "year/' "] }
  expect script.matches_command("python3 '")
}

fn spelled(pieces: [Piece]) -> Text { pieces.map(piece => piece.spelling).join("") }

fn titled(title: Str) -> Process {
  Process { ..sample(9, "perl"), name: title.first_bytes(15), arguments: [title] }
}

test "it matches the name that its title begins with, whatever follows" (rest: List<Piece>) {
  name = each("npm", "payroll.pl", "end-of-year-accounts.pl", "year end.pl")
  start = each("", "./", "/srv/office/") + name + each("", ":", "/:")
  running = titled(if rest.is_empty() { start } else { "{start} {spelled(rest)}" })
  for command in [name, "/opt/{name}", "perl {name}"] { expect running.matches_command(command) }
}

expect not titled(each("tiles for payroll.pl", "payroll.plan: March")).matches_command("payroll.pl")

test "slashes at the end of an argument change neither its name, nor what it matches" (
  start: List<Piece>,
  asked: List<Piece>,
) {
  argument = spelled(start) + each("payroll", "year end", "payroll:")
  (program, before) = each(("python3", []), ("melt", ["melt"]), ("python3", ["python3", "-u"]))
  plain = Process { ..sample(9, program), arguments: before.map(word => copy word) + [argument] }
  if argument.starts_with("-") { return }  // In an option, a slash may be a value of its own.

  var slashed = copy plain
  slashed.arguments[before.size] += each("/", "///")
  expect slashed.command() == plain.command()
  for command in [spelled(asked), "payroll", "year end", "{program} payroll/ -u", plain.command()] {
    expect slashed.matches_command(command) == plain.matches_command(command)
  }
}

test "once it has ended, it goes by its whole name, its program and its script" {
  script = each("pay.py", "year end.py", "python3 notes.py")
  name = Process { ..sample(9, "python3.11"), arguments: ["python3", "/srv/{script}"] }.command()
  expect is_name_for(name, each(name, "python3.11", script, "/srv/{script}"))
  expect not is_name_for(name, each("python3", "year", "end.py", "srv"))
}

expect is_name_for("Year End", "Year End") and not is_name_for("Year End", "End")

test "one word doesn't protect every job that mentions it" {
  encoder = Process { ..sample(9, "ffmpeg"), arguments: ["ffmpeg", "payroll meeting.mov"] }
  expect not encoder.matches_command(each("payroll", "ffmpeg payroll report.mov"))
}

// For each interpreter, options from its manual: some that may come before a script, and the ways
// to run code that isn't in a file. Neither the code nor any value may end up in the command.
const manuals: [(Str, [Str], [Str])] = [
  (
    "python3.11",
    ["-u", "-E", "-OO", "-W secret", "-Wsecret", "-uX secret", "--check-hash-based-pycs always"],
    ["-c secret", "-csecret", "-uc secret", "-"],
  ),
  (
    "bash",
    ["-e", "+x", "-eux", "-o pipefail", "-euo pipefail", "+O extglob", "--norc", "--rcfile secret"],
    ["-c secret", "-lc secret", "-s"],
  ),
  (
    "perl",
    ["-w", "-c", "-I secret", "-Isecret", "-Mfeature=say", "-pi.old-copies", "-0777"],
    ["-e secret", "-E secret", "-lane secret", "-esecret", "-0777ne secret"],
  ),
  ("ruby", ["-w", "-r secret", "-I secret", "-W:no-deprecated"], ["-e secret", "-ne secret"]),
  (
    "node",
    ["-r secret", "--require secret", "--import=secret", "--inspect"],
    ["-e secret", "-p secret", "--eval secret", "--eval=secret", "--print secret"],
  ),
  ("php", ["-n", "-d secret=1", "-c secret", "-f"], ["-r secret", "-R secret"]),
  ("lua5.4", ["-W", "-l secret"], ["-e secret"]),
  (
    "java",
    ["-jar", "-ea", "-Xmx2g", "-Dkey=secret", "-cp secret", "--add-opens secret", "@secret"],
    [],
  ),
]

test "whatever the options, a command is just the interpreter and its script" (drawn: List<u8>) {
  (program, options, ways_to_run_code) = each(manuals)
  before = drawn.map(choice => options[Int(choice) % options.size]).join(" ")
  expect sample(9, "{program} {before} /srv/menu -c secret").command() == "{program} menu"
  for code in ways_to_run_code {
    expect sample(9, "{program} {before} {code} secret").command() == program
  }
}

test "no option makes it panic" (option: Text) {
  interpreter = sample(9, each(manuals).0)
  odd = Process { ..interpreter, arguments: ["", "-{option}", option] }
  expect odd.command().starts_with(interpreter.name)
}
