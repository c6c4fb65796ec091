// What a typed line asks for. No command is a subject, so no letter that would pass is taken for
// one.

pub type Command = help | code | diary | quit

pub type Request =
  | letter
  | command(Command)
  | swap(List<Text>)  // the words after "/swap", in lower case
  | unknown_command
  | nothing

pub fn looks_for(key: Str) -> Bool { key == "swap" or Command.from_name(key) is not none }

pub fn classify(line: Str) -> Request {
  typed = line.trim().lower_ascii()
  if typed.is_empty() { return :nothing }
  if Command.from_name(typed.trim_prefix("/")) is some(command) { return :command(command) }
  if typed.words().first() == "/swap" {
    return :swap(typed.trim_prefix("/swap").words().map(word => "{word}"))
  }

  if typed.starts_with("/") { :unknown_command } else { :letter }
}

expect classify(each("/quit", "quit", " QUIT ")) == :command(:quit)
expect classify(each("Help me with these turnips.", "hen")) == :letter
expect classify("/turnip") == :unknown_command
expect classify(" ") == :nothing
expect classify(" /SWAP  spoon\tDaisy ") == :swap(["spoon", "daisy"])
expect classify("/swap") == :swap([])
expect classify(each("swap", "swap egg duck")) == :letter
expect classify("/swapegg duck") == :unknown_command
