// Finds the script in an interpreter's command line, without taking code or an option's value for
// it. An option that isn't listed here is assumed to have no value.

type Language = java | lua | node | perl | php | python | ruby | shell

table language_of(program: Str) -> Language? {
  "bash" or "dash" or "sh" or "zsh" => :shell
  "node" or "nodejs"                => :node
  "java"                            => :java
  "lua"                             => :lua
  "perl"                            => :perl
  "php"                             => :php
  "python"                          => :python
  "ruby"                            => :ruby
  else                              => none
}

// What follows an option. A `value` or a `script` may be the next argument, and a `suffix` can't.
type Operand = nothing | value | suffix | script | code

table operand_of_letter(language: Language, letter: Char) -> Operand {
  :lua    | 'e'                             => :code
  :lua    | 'l'                             => :value
  :node   | 'e' or 'p'                      => :code
  :node   | 'C' or 'r'                      => :value
  :perl   | 'E' or 'e'                      => :code
  :perl   | 'I'                             => :value
  :perl   | 'C' or 'D' or 'F' or 'M' or 'i' or 'm' or 'x' or ':' => :suffix
  :php    | 'B' or 'E' or 'R' or 'S' or 'r' => :code
  :php    | 'c' or 'd' or 't' or 'z'        => :value
  :php    | 'F' or 'f'                      => :script
  :python | 'c'                             => :code
  :python | 'W' or 'X'                      => :value
  :python | 'm'                             => :script
  :ruby   | 'e'                             => :code
  :ruby   | 'C' or 'E' or 'I' or 'r'        => :value
  :ruby   | 'F' or 'K' or 'i' or 'x' or ':' => :suffix
  :shell  | 'c' or 's'                      => :code
  :shell  | 'O' or 'o'                      => :value
  _       | _                               => :nothing
}

table operand_of_word(language: Language, option: Str) -> Operand {
  :java   | "-cp" or "-classpath" or "--class-path" or "-p" or "--module-path" => :value
  :java   | "--add-exports" or "--add-modules" or "--add-opens" or "--add-reads" => :value
  :node   | "--eval" or "--print"       => :code
  :node   | "--conditions" or "--env-file" or "--import" or "--loader" or "--require" => :value
  :python | "--check-hash-based-pycs"   => :value
  :shell  | "--init-file" or "--rcfile" => :value
  _       | _                           => :nothing
}

fn Language.is_option(self, argument: Str) -> Bool {
  argument.starts_with("-")
    or (self is :shell and argument.starts_with("+"))
    or (self is :java and argument.starts_with("@"))
}

// Returns what follows the option, and the part of that which is in the same argument.
fn Language.read_option(self, argument: Str) -> (Operand, Str?) {
  if argument == "-" { return (:code, none) }  // It comes from standard input.
  if self is :java or argument.starts_with("--") {
    (option, attached) = argument.cut('=')
    return (operand_of_word(self, option), attached)
  }

  // Letters can be run together, up to the first that takes something.
  for at, letter in argument.bytes {
    operand = operand_of_letter(self, Char(letter))
    if operand is not :nothing {
      return (operand, if at + 1 < argument.size { argument[at + 1..] } else { none })
    }
  }

  (:nothing, none)
}

fn language_run_by(program: Str) -> Language? {
  language_of(program.trim_chars(ascii_set("0123456789.")))
}

pub fn is_interpreter(program: Str) -> Bool { language_run_by(program) is not none }

// Returns none unless the program is a well-known interpreter that's running a script.
pub fn find(program: Str, arguments: [Text]) -> Str? {
  language = try language_run_by(program)
  var at = 1
  while arguments.get(at) is some(argument) {
    if not language.is_option(argument) { return argument }
    at += match language.read_option(argument) {
      (:code, _) => return none
      (:script, some(name)) => return name
      (:value, none) => 2
      else => 1
    }
  }

  none
}
