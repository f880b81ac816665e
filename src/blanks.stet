// The types that a runbook's blanks can have, and filling them in.
import json { Json }
import ./command_line { Word }
import ./grammar { Symbol }

const max_value_bytes = 1_024

// Each blank's type, by its name.
pub type Kinds = Map<Text, Kind>
  where it.all((name, _) => is_blank_name(name)),
    "must have names of 1 to 64 lower-case letters, digits and underscores"

fn is_blank_name(name: Str) -> Bool {
  1 <= name.size <= 64 and name.bytes.all(byte => byte is 'a'..='z' | '0'..='9' | '_')
}

pub type Kind = integer(Bounds) | choice(Choices) | name | path(Location)
pub Kind is Json { tag = :member("type") }

pub data Bounds { min: Int, max: Int } where min <= max, "min can't be over max"

pub data Choices { options: List<Choice> } where not options.is_empty(), "needs an option"

pub type Choice = Text
  where it.size <= max_value_bytes
      and it.chars.all(character => not character.is_unsafe_to_print()),
    "must have at most 1,024 bytes, and no control characters"

pub data Location { under: Folder }

pub type Folder = Text
  where is_plain_path(it), "must be an absolute path such as /var/log, with no final slash"

// Each blank's value, by its name.
pub type Values = Map<Text, Text>

pub fn Kind.accepts(self, value: Str) -> Bool {
  claim if self is :integer(bounds) {
    result
      == (parsed_int(value) is some(number)
        and bounds.min <= number <= bounds.max
        and value.bytes == signed_decimal(number))
  }

  claim if self is :name {
    result == (1 <= value.size <= 255 and is_alphanumeric(value[0]) and is_plain_text(value.bytes))
  }

  claim if self is :path(location) {
    result
      == (value.size <= 1_024
        and (location.under.bytes + ['/']).is_prefix_of(value.bytes)
        and every part in value.bytes[1..].parts('/') {
          part.size > 0 and part != ".".bytes and part != "..".bytes and is_plain_text(part)
        })
  }

  claim if self is :choice(choices) {
    result == any option in choices.options { option == value }
  }

  // A name is never taken for an option or a path, and a path never leaves its folder.
  claim if result and self is :name {
    value.size > 0 and value[0] != '-' and value[0] != '.' and not value.bytes.has('/')
  }

  claim if result and self is :path(location) {
    (location.under.bytes + ['/']).is_prefix_of(value.bytes)
      and every part in value.bytes[1..].parts('/') { part != "..".bytes }
  }

  match self {
    // There's one way to write each number, since some programs read 010 as eight.
    :integer(bounds) =>
      value.to_int() is some(number) and bounds.min <= number <= bounds.max and value == "{number}"
    :choice(choices) => choices.options.any(option => option == value)
    :name => is_name(value)
    :path(location) => is_plain_path(value) and is_below(value, location.under)
  }
}

spec fn is_alphanumeric(byte: u8) -> Bool { byte is 'a'..='z' | 'A'..='Z' | '0'..='9' }

spec fn is_plain_text(text: [u8]) -> Bool {
  every byte in text { is_alphanumeric(byte) or byte is '.' | '_' | '-' | '@' }
}

// A name begins with a letter or a digit, so it can't be an option, "." or "..".
fn is_name(value: Str) -> Bool {
  1 <= value.size <= 255
    and (value[0].is_letter() or value[0].is_digit())
    and value.bytes.all(is_plain)
}

// Whether this is an absolute path in which no part is empty, "." or "..".
fn is_plain_path(path: Str) -> Bool {
  path.size <= max_value_bytes and path.starts_with("/") and path[1..].split('/').all(part => {
    part != "" and part != "." and part != ".." and part.bytes.all(is_plain)
  })
}

fn is_below(path: Str, folder: Str) -> Bool {
  path.size > folder.size and path.starts_with(folder) and path[folder.size] == '/'
}

// These mean nothing to a shell, in case a step passes a value on to one.
fn is_plain(byte: u8) -> Bool {
  byte.is_letter() or byte.is_digit() or byte is '.' | '_' | '-' | '@'
}

pub type BadValue = missing(Text) | unknown(Text) | wrong_type(Text)

// Fails unless the values are for exactly these blanks, and each has its blank's type.
pub fn check_values(kinds: Map<Text, Kind>, values: Values) {
  claim succeeds
    == (every name, kind in kinds { values.get(name) is some(value) and kind.accepts(value) }
      and every name, _ in values { kinds.has(name) })

  for name, kind in kinds {
    value = values.get(name) else fail BadValue.missing(name)
    if not kind.accepts(value) { fail BadValue.wrong_type(name) }
  }

  for name, _ in values {
    if not kinds.has(name) { fail BadValue.unknown(name) }
  }
}

// A template is split before it's filled, so a value can't add an argument.
pub fn fill(template: [Word], values: Values) -> List<Text> {
  claim result.size == template.size
  claim every at in 0..template.size { result[at].bytes == filled(template[at].symbols(), values) }

  template.map(word => fill_word(word, values))
}

pub spec fn filled(argument: [Symbol], values: Values) -> [u8] {
  argument.flat_map(symbol => match symbol {
    :byte(byte) => [byte]
    :blank(name) => (values.get(name.utf8() else "") else "").bytes
  })
}

fn fill_word(word: Word, values: Values) -> Text {
  claim result.bytes == filled(word.symbols(), values)

  var argument = ""
  for at, piece in word.pieces {
    invariant argument.bytes == filled(word.pieces[..at].flat_map(done => done.symbols()), values)

    prove if piece is :text(text) { filled(grammar.of_bytes(text.bytes), values) == text.bytes }
    match piece {
      :text(text) => argument.add(text)
      :blank(name) => argument.add(values.get(name) else panic("every blank has a value"))
    }
  }

  argument
}
