// What a command line or a template means. Only claims use this, and it shares no code with the
// scanner in command_line.stet that's proved to follow it.
part proofs/grammar

// An argument is a list of these. A command line's have no blanks.
pub spec type Symbol = byte(u8) | blank(List<u8>)

pub type Quotes = bare | single | double

// An argument, and the part of the line that follows it.
pub spec data Reading { argument: List<Symbol>, rest: List<Char> }

// A line's arguments, or none if it's refused.
pub spec fn arguments(line: [Char], has_blanks: Bool) -> List<List<Symbol>>? {
  after_arguments([], line, has_blanks)
}

pub spec fn after_arguments(
  so_far: List<List<Symbol>>,
  rest: [Char],
  has_blanks: Bool,
) -> List<List<Symbol>>? {
  decreases rest.size

  if rest.size == 0 {
    return if so_far.size == 0 { none } else { so_far }
  }

  if rest[0] is ' ' | '\t' { return after_arguments(so_far, rest[1..], has_blanks) }
  reading = try read_argument([], rest, :bare, has_blanks)
  after_arguments(so_far + [reading.argument], reading.rest, has_blanks)
}

// Reads to the end of an argument that begins with `so_far`.
pub spec fn read_argument(
  so_far: [Symbol],
  rest: [Char],
  quotes: Quotes,
  has_blanks: Bool,
) -> Reading? {
  decreases rest.size
  claim if result is some(reading) {
    reading.rest.size <= rest.size
      and (reading.rest.size < rest.size or rest.size == 0 or rest[0] is ' ' | '\t')
  }

  if quotes is :bare and (rest.size == 0 or rest[0] is ' ' | '\t') {
    return Reading { argument: so_far, rest }
  }

  if rest.size == 0 or rest[0].is_unsafe_to_print() { return none }
  unit = try first_unit(rest, quotes, has_blanks)
  read_argument(so_far + unit.symbols, rest[unit.size..], unit.quotes, has_blanks)
}

// What the next `size` characters add to an argument, and the quotes that are open after them.
pub spec data Unit { size: Int, symbols: List<Symbol>, quotes: Quotes }

pub spec fn first_unit(rest: [Char], quotes: Quotes, has_blanks: Bool) -> Unit? {
  claim if result is some(unit) { 1 <= unit.size <= rest.size }

  first = try rest.first()
  match (quotes, first) {
    (:single, '\'') | (:double, '"') => Unit { size: 1, symbols: [], quotes: :bare }
    (:single, _) => Unit { size: 1, symbols: literal(first), quotes }
    (:bare, '\'') => Unit { size: 1, symbols: [], quotes: :single }
    (:bare, '"') => Unit { size: 1, symbols: [], quotes: :double }
    (:bare, '\\') => {
      second = try rest.get(1)
      if second.is_unsafe_to_print() { return none }
      Unit { size: 2, symbols: literal(second), quotes }
    }
    (:double, '\\') if rest.get(1) is some('$' | '`' | '"' | '\\') => Unit {
      size: 2,
      symbols: literal(rest[1]),
      quotes,
    }
    (_, '{') if has_blanks => {
      name = try blank_name(rest[1..])
      Unit { size: name.size + 2, symbols: [:blank(utf8(name))], quotes }
    }
    (:double, '$' | '`' | '!') => none
    (:bare, _) if is_shell_syntax(first) => none
    else => Unit { size: 1, symbols: literal(first), quotes }
  }
}

// The characters before the closing brace.
pub spec fn blank_name(rest: [Char]) -> [Char]? {
  claim if result is some(name) { name.size < rest.size }

  end = try rest.find_where(character => character == '}' or character.is_unsafe_to_print())
  if rest[end] == '}' { rest[..end] } else { none }
}

// The scanner lists the characters that are safe, and this lists the others.
pub spec fn is_shell_syntax(character: Char) -> Bool {
  character is ';' | '|' | '&' | '<' | '>' | '(' | ')' | '$' | '`' | '!' | '#'
    or character is '*' | '?' | '[' | ']' | '{' | '}' | '~' | '^'
}

pub spec fn utf8(characters: [Char]) -> [u8] {
  characters.flat_map(character => "{character}".bytes)
}

pub spec fn literal(character: Char) -> [Symbol] { of_bytes("{character}".bytes) }

pub spec fn of_bytes(bytes: [u8]) -> [Symbol] { bytes.map(byte => Symbol.byte(byte)) }

// ## What a mistake in the grammar mustn't do

// No line break or hidden character gets through, however it's quoted.
pub proof fn hides_nothing(line: [Char], has_blanks: Bool) {
  claim if arguments(line, has_blanks) is not none { is_visible(line) }

  rest_is_visible([], line, has_blanks)
}

// Without quotes or backslashes, a line can't chain, redirect or expand anything.
pub proof fn refuses_bare_syntax(line: [Char], character: Char) {
  require every other in line { other is not '\'' | '"' | '\\' }
  require line.has(character) and character is ';' | '|' | '&' | '<' | '>' | '$' | '`' | '*'
  claim arguments(line, has_blanks: false) is none

  rest_is_refused([], line, character)
}

// Whatever printable arguments a step has, there's a line that asks for just those. Spaces and
// quotes in one of them don't end it.
pub proof fn quoting_reads_back(command: [List<Char>], has_blanks: Bool) {
  require command.size > 0, every argument in command { is_printable(argument) }
  claim arguments(quoted(command), has_blanks) == command.map(argument => literals(argument))

  rest_reads_back([], command, has_blanks)
}

spec fn is_printable(text: [Char]) -> Bool {
  every character in text { not character.is_unsafe_to_print() }
}

spec fn is_visible(text: [Char]) -> Bool {
  every character in text { character == '\t' or not character.is_unsafe_to_print() }
}

spec fn literals(text: [Char]) -> [Symbol] { text.flat_map(character => literal(character)) }

// Each argument in single quotes, followed by a space.
spec fn quoted(command: [List<Char>]) -> [Char] {
  command.flat_map(argument => ['\''] + escaped(argument) + ['\'', ' '])
}

spec fn escaped(text: [Char]) -> [Char] {
  text.flat_map(character => if character == '\'' { ['\'', '\\', '\'', '\''] } else { [character] })
}
