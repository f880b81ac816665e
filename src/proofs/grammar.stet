// The inductions behind the claims at the end of grammar.stet. Each claim takes one over an
// argument's characters, and one over the line's arguments.
part of grammar

proof fn argument_is_visible(so_far: [Symbol], rest: [Char], quotes: Quotes, has_blanks: Bool) {
  decreases rest.size
  claim if read_argument(so_far, rest, quotes, has_blanks) is some(reading)
      and is_visible(reading.rest) {
    is_visible(rest)
  }

  if first_unit(rest, quotes, has_blanks) is some(unit) {
    argument_is_visible(so_far + unit.symbols, rest[unit.size..], unit.quotes, has_blanks)
  }
}

proof fn rest_is_visible(so_far: List<List<Symbol>>, rest: [Char], has_blanks: Bool) {
  decreases rest.size
  claim if after_arguments(so_far, rest, has_blanks) is not none { is_visible(rest) }

  if rest.size == 0 { return }
  if rest[0] is ' ' | '\t' {
    rest_is_visible(so_far, rest[1..], has_blanks)
  } else if read_argument([], rest, :bare, has_blanks) is some(reading) {
    argument_is_visible([], rest, :bare, has_blanks)
    rest_is_visible(so_far + [reading.argument], reading.rest, has_blanks)
  }
}

spec fn has_bare(line: [Char], character: Char) -> Bool {
  line.has(character) and every other in line { other is not '\'' | '"' | '\\' }
}

proof fn argument_stops_short(so_far: [Symbol], rest: [Char], character: Char) {
  require is_shell_syntax(character), has_bare(rest, character)
  decreases rest.size
  claim if read_argument(so_far, rest, :bare, false) is some(reading) {
    has_bare(reading.rest, character)
  }

  if rest[0] != character {
    argument_stops_short(so_far + literal(rest[0]), rest[1..], character)
  }
}

proof fn rest_is_refused(so_far: List<List<Symbol>>, rest: [Char], character: Char) {
  require is_shell_syntax(character), has_bare(rest, character)
  decreases rest.size
  claim after_arguments(so_far, rest, false) is none

  if rest[0] is ' ' | '\t' {
    rest_is_refused(so_far, rest[1..], character)
  } else if read_argument([], rest, :bare, false) is some(reading) {
    argument_stops_short([], rest, character)
    rest_is_refused(so_far + [reading.argument], reading.rest, character)
  }
}

proof fn argument_reads_back(so_far: [Symbol], text: [Char], rest: [Char], has_blanks: Bool) {
  require is_printable(text)
  decreases text.size
  claim read_argument(so_far, escaped(text) + rest, :single, has_blanks)
    == read_argument(so_far + literals(text), rest, :single, has_blanks)

  first = text.first() else return
  later = escaped(text[1..]) + rest
  next = read_argument(so_far + literal(first), later, :single, has_blanks)
  argument_reads_back(so_far + literal(first), text[1..], rest, has_blanks)
  prove so_far + literal(first) + literals(text[1..]) == so_far + literals(text)
  if first == '\'' {
    prove escaped(text) + rest == ['\'', '\\', '\'', '\''] + later
    prove read_argument(so_far + literal(first), ['\''] + later, :bare, has_blanks) == next
    prove read_argument(so_far, ['\\', '\'', '\''] + later, :bare, has_blanks) == next
    prove read_argument(so_far, ['\'', '\\', '\'', '\''] + later, :single, has_blanks) == next
  } else {
    prove escaped(text) + rest == [first] + later
    prove read_argument(so_far, [first] + later, :single, has_blanks) == next
  }
}

proof fn rest_reads_back(so_far: List<List<Symbol>>, command: [List<Char>], has_blanks: Bool) {
  require so_far.size + command.size > 0, every argument in command { is_printable(argument) }
  decreases command.size
  claim after_arguments(so_far, quoted(command), has_blanks)
    == so_far + command.map(argument => literals(argument))

  first = command.first() else return
  later = quoted(command[1..])
  reading = Reading { argument: literals(first), rest: [' '] + later }
  argument_reads_back([], first, ['\'', ' '] + later, has_blanks)
  prove quoted(command) == ['\''] + (escaped(first) + (['\'', ' '] + later))
  prove read_argument(literals(first), [' '] + later, :bare, has_blanks) == reading
  rest_reads_back(so_far + [literals(first)], command[1..], has_blanks)
}
