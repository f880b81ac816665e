// Splits command lines and templates into arguments.
//
// The quoting is a POSIX shell's. Whatever a shell would expand or act on is refused, where shlex
// would pass it through, so a line that's accepted has the same arguments here as in a shell.
import ./grammar { Quotes, Reading, Symbol }

pub type Piece = text(Text) | blank(Text)

// One argument of a template, such as /etc/{service}.conf.
pub data Word {
  pieces: List<Piece> = [],
  single_quoted: List<Text> = [],  // What each pair of single quotes held. It's in `pieces` too.
}

pub table SyntaxError | message: Literal {
  empty               | "has no program"
  open_quote          | "has a quote that isn't closed"
  final_backslash     | "ends with a backslash"
  shell_syntax        | "has a character that a shell would act on, so put it in single quotes"
  control_character   | "has a line break or another control character"
  open_blank          | "has a blank that isn't closed"
}

// Returns a command's arguments, beginning with its program.
pub fn split(line: Str) -> List<Text> {
  spec meaning = grammar.arguments(line.chars.remaining(), has_blanks: false)
  claim if succeeds {
    meaning == result.map(argument => grammar.of_bytes(argument.bytes))
  } else {
    meaning is none
  }

  read_words(line, has_blanks: false).map(word => match word.pieces {
    [] => ""
    [:text(text)] => copy text
    else => panic("a word with no blanks has at most one piece")
  })
}

// Like `split`, but {name} is a blank, unless it's in single quotes.
pub fn split_template(line: Str) -> List<Word> {
  spec meaning = grammar.arguments(line.chars.remaining(), has_blanks: true)
  claim if succeeds { meaning == result.map(word => word.symbols()) } else { meaning is none }

  read_words(line, has_blanks: true)
}

pub spec fn Word.symbols(self) -> [Symbol] { @pieces.flat_map(piece => piece.symbols()) }

pub spec fn Piece.symbols(self) -> [Symbol] {
  match self {
    :text(text) => grammar.of_bytes(text.bytes)
    :blank(name) => [Symbol.blank(name.bytes)]
  }
}

type Scanner { characters: List<Char>, has_blanks: Bool, at: Size = 0 }

spec fn Scanner.rest(self) -> [Char] { @characters[min(@at, @characters.size)..] }

// How the grammar would finish this word from here. Nothing that the scanner reads changes that.
spec fn Scanner.reading(self, word: Word, quotes: Quotes) -> Reading? {
  grammar.read_argument(word.symbols(), @rest(), quotes, @has_blanks)
}

fn read_words(line: Str, has_blanks: Bool) -> List<Word> {
  spec meaning = grammar.arguments(line.chars.remaining(), has_blanks)
  claim if succeeds { meaning == result.map(word => word.symbols()) } else { meaning is none }

  var scanner = Scanner { characters: line.char_list(), has_blanks }, words = List<Word>()
  while scanner.peek() is some(character) {
    invariant scanner.has_blanks == has_blanks
    invariant meaning
      == grammar.after_arguments(words.map(word => word.symbols()), scanner.rest(), has_blanks)

    if character is ' ' | '\t' { scanner.at += 1 } else { words.push(scanner.read_word()) }
  }

  if words.is_empty() { fail SyntaxError.empty }
  words
}

fn Scanner.peek(self) -> Char? { @characters.get(@at) }

fn Scanner.next(edit self, if_missing: SyntaxError) -> Char {
  character = @peek() else fail if_missing
  if character.is_unsafe_to_print() { fail SyntaxError.control_character }
  @at += 1
  character
}

fn Scanner.read_word(edit self) -> Word {
  spec meaning = old grammar.read_argument([], @rest(), :bare, @has_blanks)
  claim if succeeds {
    meaning == Reading { argument: result.symbols(), rest: @rest() }
  } else {
    meaning is none
  }

  var word = Word {}
  while @peek() is some(ahead) and ahead is not ' ' | '\t' {
    invariant meaning == @reading(word, :bare)

    match @next(:empty) {
      '\'' => @read_single_quoted(edit word)
      '"' => @read_double_quoted(edit word)
      '\\' => word.add(@next(:final_backslash))
      '{' if @has_blanks => word.pieces.push(:blank(@read_blank()))
      character if is_ordinary(character) => word.add(character)
      else => fail SyntaxError.shell_syntax
    }
  }

  word
}

fn Scanner.read_single_quoted(edit self, edit word: Word) {
  spec meaning = old @reading(word, :single)
  claim if succeeds { meaning == @reading(word, :bare) } else { meaning is none }

  var quoted = ""
  loop {
    invariant meaning == @reading(word, :single)

    character = @next(:open_quote)
    if character == '\'' { return word.single_quoted.push(quoted) }
    word.add(character)
    quoted.push_char(character)
  }
}

fn Scanner.read_double_quoted(edit self, edit word: Word) {
  spec meaning = old @reading(word, :double)
  claim if succeeds { meaning == @reading(word, :bare) } else { meaning is none }

  loop {
    invariant meaning == @reading(word, :double)

    match @next(:open_quote) {
      '"' => return
      '$' | '`' | '!' => fail SyntaxError.shell_syntax
      '{' if @has_blanks => word.pieces.push(:blank(@read_blank()))
      '\\' if @peek() is some('$' | '`' | '"' | '\\') => word.add(@next(:open_quote))
      character => word.add(character)
    }
  }
}

fn Scanner.read_blank(edit self) -> Text {
  spec rest = old @rest()
  claim match grammar.blank_name(rest) {
    some(name) =>
      succeeds and result.bytes == grammar.utf8(name) and @rest() == rest[name.size + 1..]
    none => fails
  }

  var name = ""
  spec var count = 0
  loop {
    invariant 0 <= count <= rest.size and @rest() == rest[count..]
    invariant name.bytes == grammar.utf8(rest[..count])

    character = @next(:open_blank)
    if character == '}' { return name }
    name.push_char(character)
    spec count += 1
  }
}

// Whether a shell takes this character as itself, even outside quotes.
fn is_ordinary(character: Char) -> Bool {
  Int(character) > 127
    or character is 'a'..='z' | 'A'..='Z' | '0'..='9'
    or character is '_' | '-' | '.' | '/' | ':' | ',' | '=' | '+' | '@' | '%'
}

fn Word.add(edit self, character: Char) {
  claim @symbols() == (old self).symbols() + grammar.literal(character)

  var text = ""
  if @pieces.last() is some(:text(_)) and @pieces.pop() is some(:text(earlier)) { text = earlier }
  text.push_char(character)
  @pieces.push(:text(text))
}
