// Splits one line of a drawing into words, numbers and symbols.
import scan
import unicode
import ./problem { Problem }

// A word may be a path with dots in it, such as `drawer.front`. A stray character is one that
// has no meaning in a drawing.
pub type Token = word(Text) | number(Text) | symbol(Text) | stray(Char) | end

// A line's tokens, and how many of them have been read.
pub type Tokens {
  pub readonly line: Int,
  pub readonly has_opening_brace: Bool,  // anywhere outside the comment, even past a mistake
  all: List<Token>,
  follows_space: List<Bool>,  // for each token
  mistake: Text?,             // the first thing that's wrong with how the line is spelled
  read: Size = 0,
}

const digits = ascii_set("0123456789")
const symbols: List<Text> = ["..", "+", "-", "*", "/", "(", ")", ",", "=", "\{", "}"]

fn starts_name(c: Char) -> Bool { c == '_' or unicode.is_letter(c) }

// Dots in the line's comment don't count.
pub spec fn has_three_dots(text: Str) -> Bool { text.cut('#').0.contains("...") }

// Splitting stops at a mistake, but even such a line has its first token, so that headings and
// braces can be paired. Call `check` before reading the tokens as a statement.
pub fn Tokens.new(line: Int, text: Str) -> Tokens {
  claim if has_three_dots(text) { result.mistake is not none }

  (code, comment) = text.cut('#')
  var input = scan.new(code), all = List<Token>(), follows_space = List<Bool>(), last_end = 0
  var mistake = too_many_dots(code)
  while input.skip_to_token() is not none {
    follows_space.push(input.offset() > last_end)
    token = next_token(edit input)
    mistake = mistake else misspelling(token, input)
    all.push(token)
    last_end = input.offset()
    if mistake is not none { break }
  }

  mistake = mistake else hidden_line(comment else "")
  Tokens { line, has_opening_brace: code.has('\{'), all, follows_space, mistake }
}

pub fn Tokens.check(self) {
  if @mistake is some(message) { fail @problem(message) }
}

// A number may begin with its point, so `0...300` would end at 0.3.
fn too_many_dots(code: Str) -> Text? {
  if not code.contains("...") { return none }
  "there are too many dots in a row. A range has two, as in `0..300` or `0..0.75`"
}

// `rest` is just past the token.
fn misspelling(token: Token, rest: scan.Scanner) -> Text? {
  match token {
    :stray(c) => "{quoted(c)} has no meaning here"
    :number(number) if not number.has('.') and is_before_dashed_fraction(rest) => {
      "a number like `1-1/2` can be read two ways. Write it as `1 1/2` or as `1 - 1/2`"
    }
    else => none
  }
}

// Only LF ends a line here, but an editor may show what follows any of these as the next one.
fn hidden_line(comment: Str) -> Text? {
  for c in comment.trim_end().chars {
    if c is '\r' | '\u{b}' | '\u{c}' | '\u{85}' | '\u{2028}' | '\u{2029}' {
      return "{code_of(c)} looks like a line break, but doesn't end this comment. Start a new line there"
    }
  }

  none
}

fn quoted(c: Char) -> Text {
  if unicode.is_printable(c) { "`{c}`" } else { code_of(c) }
}

fn code_of(c: Char) -> Text { "U+{Int(c).hex(4)}" }

fn next_token(edit input: scan.Scanner) -> Token {
  for symbol in symbols {
    if input.eat(symbol) { return :symbol(symbol) }
  }

  start = input.offset()
  first = input.peek() else return :end
  if starts_name(first) {
    loop {
      _ = input.eat_chars_while(c => starts_name(c) or c.is_digit())
      if not eat_dot_before(edit input, starts_name) { return :word(input.text_since(start)) }
    }
  }

  input.skip_while(digits)
  if eat_dot_before(edit input, c => c.is_digit()) { input.skip_while(digits) }
  if input.offset() > start { return :number(input.text_since(start)) }

  _ = input.next()
  :stray(first)
}

// Woodworkers often write 1-1/2 for one and a half, which arithmetic would take for a half.
fn is_before_dashed_fraction(input: scan.Scanner) -> Bool {
  var ahead = copy input
  ahead.eat("-") and not ahead.eat_while(digits).is_empty() and ahead.eat_token("/")
}

// Looks past the dot, so that `1..2` and `left..right` are each read as three tokens.
fn eat_dot_before(edit input: scan.Scanner, accepts: fn(Char) -> Bool) -> Bool {
  var ahead = copy input
  ahead.eat(".") and ahead.peek() is some(next) and accepts(next) and input.eat(".")
}

pub fn Tokens.peek(self) -> Token { @all.get(@read) else :end }

pub fn Tokens.ahead(self) -> [Token] { @all[@read..] }

// Whether the next token, or one that's `ahead` of it, has a space on either side, or both.
pub fn Tokens.is_spaced(self, ahead: Size = 0) -> Bool {
  @follows_space[@read + ahead..].first_items(2).has(true)
}

pub fn Tokens.skip(edit self) { @read += 1 }

// Whether this word or symbol comes next.
pub fn Tokens.is_at(self, text: Str) -> Bool {
  @ahead() is [:word(next) | :symbol(next), ..] and next == text
}

// Reads this word or symbol if it comes next.
pub fn Tokens.eat(edit self, text: Str) -> Bool {
  is_next = @is_at(text)
  if is_next { @skip() }
  is_next
}

pub fn Tokens.demand(edit self, text: Str) {
  if not @eat(text) { fail @expected("`{text}`") }
}

// Reads the next word if `meaning` knows it.
pub fn Tokens.eat_one_of<T: Plain>(edit self, meaning: fn(Str) -> T?) -> T? {
  :word(word) = @peek() else return none
  found = try meaning(word)
  @skip()
  found
}

pub fn Tokens.problem(self, message: Str) -> Problem { Problem { line: @line, message } }

pub fn Tokens.expected(self, wanted: Str) -> Problem {
  @problem(match @peek() {
    :word(text) | :number(text) | :symbol(text) => "expected {wanted}, but found `{text}`"
    :stray(c) => "expected {wanted}, but found {quoted(c)}"
    :end => "expected {wanted}, but the line ends"
  })
}
