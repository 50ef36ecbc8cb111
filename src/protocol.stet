// Turns the lines that clients send into requests. README.md describes them.
import ./refusal { Refusal }
import ./rulebook { Edit }
import ./words { Name, Value }

pub const max_line_size = 64 << 10

// A connection's first line, which says who is calling.
pub type Greeting = login(token: Text)

pub type DesignerRequest = change(Edit) | show | publish | keep | discard

pub fn parse_greeting(line: [u8]) -> Greeting {
  match split_words(line) {
    ["login", token] => :login(token)
    else => fail Refusal.unknown_command
  }
}

pub fn parse_designer_request(line: [u8]) -> DesignerRequest {
  parts = split_words(line)
  match parts {
    ["show"] => :show
    ["publish"] => :publish
    ["keep"] => :keep
    ["discard"] => :discard
    else => :change(parse_edit(parts))
  }
}

fn parse_edit(parts: [Str]) -> Edit {
  match parts {
    ["setting", name, value] => :put_setting(parse_name(name), parse_value(value))
    ["remove", "setting", name] => :remove_setting(parse_name(name))
    else => fail Refusal.unknown_command
  }
}

fn split_words(line: [u8]) -> List<Str> {
  text = line.utf8() else fail Refusal.unknown_command
  text.words().list()
}

fn parse_name(word: Str) -> Name {
  Name.of(word) else fail Refusal.expected("a name of 1 to 64 of a-z 0-9 _ . -")
}

fn parse_value(word: Str) -> Value {
  Value.of(word) else fail Refusal.expected("a value of 1 to 64 ASCII characters, without = , |")
}
