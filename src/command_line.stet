// Splits command lines and templates into arguments.
//
// The quoting is a POSIX shell's. Whatever a shell would expand or act on is refused, where shlex
// would pass it through, so a line that's accepted has the same arguments here as in a shell.

pub type Piece = text(Text) | blank(Text)

// One argument of a template, such as /etc/{service}.conf.
pub data Word { pieces: List<Piece> = [] }

pub table SyntaxError | message: Literal {
  empty               | "has no program"
  open_quote          | "has a quote that isn't closed"
  final_backslash     | "ends with a backslash"
  shell_syntax        | "has a character that a shell would act on, so put it in single quotes"
  control_character   | "has a line break or another control character"
  open_blank          | "has a blank that isn't closed"
}

// Returns a command's arguments, beginning with its program.
pub fn split(line: Str) -> List<Text> {
  read_words(line, has_blanks: false).map(word => match word.pieces {
    [] => ""
    [:text(text)] => copy text
    else => panic("a word with no blanks has at most one piece")
  })
}

// Like `split`, but {name} is a blank, unless it's in single quotes.
pub fn split_template(line: Str) -> List<Word> { read_words(line, has_blanks: true) }

type Scanner { characters: List<Char>, has_blanks: Bool, at: Size = 0 }

fn read_words(line: Str, has_blanks: Bool) -> List<Word> {
  var scanner = Scanner { characters: line.char_list(), has_blanks }, words = List<Word>()
  while scanner.peek() is some(character) {
    if character is ' ' | '\t' { scanner.at += 1 } else { words.push(scanner.read_word()) }
  }

  if words.is_empty() { fail SyntaxError.empty }
  words
}

fn Scanner.peek(self) -> Char? { @characters.get(@at) }

fn Scanner.next(edit self, if_missing: SyntaxError) -> Char {
  character = @peek() else fail if_missing
  if character.is_unsafe_to_print() { fail SyntaxError.control_character }
  @at += 1
  character
}

fn Scanner.read_word(edit self) -> Word {
  var word = Word {}
  while @peek() is some(ahead) and ahead is not ' ' | '\t' {
    match @next(:empty) {
      '\'' => @read_single_quoted(edit word)
      '"' => @read_double_quoted(edit word)
      '\\' => word.add(@next(:final_backslash))
      '{' if @has_blanks => word.pieces.push(:blank(@read_blank()))
      character if is_ordinary(character) => word.add(character)
      else => fail SyntaxError.shell_syntax
    }
  }

  word
}

fn Scanner.read_single_quoted(edit self, edit word: Word) {
  loop {
    character = @next(:open_quote)
    if character == '\'' { return }
    word.add(character)
  }
}

fn Scanner.read_double_quoted(edit self, edit word: Word) {
  loop {
    match @next(:open_quote) {
      '"' => return
      '$' | '`' | '!' => fail SyntaxError.shell_syntax
      '{' if @has_blanks => word.pieces.push(:blank(@read_blank()))
      '\\' if @peek() is some('$' | '`' | '"' | '\\') => word.add(@next(:open_quote))
      character => word.add(character)
    }
  }
}

fn Scanner.read_blank(edit self) -> Text {
  var name = ""
  loop {
    character = @next(:open_blank)
    if character == '}' { return name }
    name.push_char(character)
  }
}

// Whether a shell takes this character as itself, even outside quotes.
fn is_ordinary(character: Char) -> Bool {
  Int(character) > 127
    or character is 'a'..='z' | 'A'..='Z' | '0'..='9'
    or character is '_' | '-' | '.' | '/' | ':' | ',' | '=' | '+' | '@' | '%'
}

fn Word.add(edit self, character: Char) {
  var text = ""
  if @pieces.last() is some(:text(_)) and @pieces.pop() is some(:text(earlier)) { text = earlier }
  text.push_char(character)
  @pieces.push(:text(text))
}
