// Reads requests and writes replies. README.md describes the protocol.
import ./amounts { Amount }
import ./definitions { Definition }
import ./names { Name }
import ./rejection { Rejection }

pub type Request = define(name: Name, definition: Definition) | list

pub fn parse(line: [u8]) -> Request {
  text = line.utf8() else fail Rejection.unknown_command
  match text.words().list() {
    ["SET", name, amount] => :define(parse_name(name), :fixed(parse_amount(amount)))
    ["LIST"] => :list
    [command, ..] =>
      fail Rejection.syntax("expected {usage(command) else fail Rejection.unknown_command}")
    [] => fail Rejection.unknown_command
  }
}

table usage(command: Str) -> Str? {
  "SET"  => "SET topic amount"
  "LIST" => "LIST"
  else   => none
}

fn parse_name(word: Str) -> Name {
  Name.of(word) else fail Rejection.syntax("expected a topic's name")
}

fn parse_amount(word: Str) -> Amount {
  amounts.parse(word) else fail Rejection.syntax("expected an amount")
}

// Lists each definition as the request that would make it again.
pub fn listing(all: Map<Name, Definition>) -> Text {
  var text = "OK {all.size}"
  for name, definition in all { text.add("\n{request_to_define(name, definition)}") }
  text
}

fn request_to_define(name: Name, definition: Definition) -> Text {
  match definition {
    :fixed(amount) => "SET {name} {amounts.format(amount)}"
  }
}
