// Splits a model's text into tokens, and lets a parser walk through them.
import scan

// A mistake in a model, at a byte offset in its text.
pub data Mistake { message: Text, offset: Size }

pub type Kind = name | number | quoted | symbol | line_end | file_end
pub data Token { kind: Kind, text: Text, offset: Size }

pub fn Token.mistake(self, message: Str) -> Mistake { Mistake { message, offset: @offset } }

// The last token is the end of the file, and is never passed.
pub type Tokens { all: List<Token>, position: Size = 0 }

const blanks = ascii_set(" \t\r")
const digits = ascii_set("0123456789")
const name_bytes = ascii_set_where(c => c is 'a'..='z' | 'A'..='Z' | '0'..='9' | '_')
const long_symbols: List<Text> = [":=", "<=", ">=", "==", "!="]
const short_symbols = ascii_set(`+-*/^<>=(){},;'`)

fn scan_number(edit input: scan.Scanner) {
  input.skip_while(digits)
  if input.eat(".") { input.skip_while(digits) }
  if input.eat("e") or input.eat("E") { _ = input.eat("-") or input.eat("+") }

  // Letters are taken too, so that `2x` is one bad number and not two good tokens.
  input.skip_while(name_bytes)
}

fn scan_quoted(edit input: scan.Scanner) {
  offset = input.offset()
  _ = input.next()
  while input.peek_byte() is some(byte) and byte is not '"' | '\n' { _ = input.next() }
  if not input.eat(`"`) {
    fail Mistake { message: "this quote isn't closed on its line", offset }
  }
}

fn scan_token(edit input: scan.Scanner, first: u8) -> Kind {
  if input.eat("\n") { return :line_end }
  if first.is_digit() or first == '.' {
    scan_number(edit input)
    return :number
  }

  if first == '"' {
    scan_quoted(edit input)
    return :quoted
  }

  if not input.eat_while(name_bytes).is_empty() { return :name }
  for symbol in long_symbols {
    if input.eat(symbol) { return :symbol }
  }

  if not short_symbols.has(first) {
    fail Mistake { message: "this character can only be in a comment", offset: input.offset() }
  }

  _ = input.next()
  :symbol
}

// Drops comments, and line ends inside parentheses.
pub fn Tokens.new(source: Str) -> Tokens {
  var input = scan.new(source), all = List<Token>(), open_parentheses = 0
  loop {
    input.skip_while(blanks)
    if input.eat("#") { _ = input.eat_until('\n') }
    offset = input.offset()
    first = input.peek_byte() else break
    kind = scan_token(edit input, first)
    text = input.text_since(offset)
    if text == "(" { open_parentheses += 1 }
    if text == ")" { open_parentheses -= 1 }
    if kind != :line_end or open_parentheses <= 0 { all.push(Token { kind, text, offset }) }
  }

  all.push(Token { kind: :file_end, text: "", offset: source.size })
  Tokens { all }
}

pub fn Tokens.peek(self) -> Token { @all[@position] }

pub fn Tokens.advance(edit self) -> Token {
  token = @peek()
  if token.kind != :file_end { @position += 1 }
  token
}

// Passes the next token if it's spelled `text`.
pub fn Tokens.eat(edit self, text: Str) -> Bool {
  is_next = @all[@position].text == text
  if is_next { _ = @advance() }
  is_next
}

pub fn Tokens.demand(edit self, text: Str) {
  if not @eat(text) { fail @expected("`{text}`") }
}

pub fn Tokens.name(edit self) -> Token {
  if @peek().kind != :name { fail @expected("a name") }
  @advance()
}

pub fn Tokens.expected(self, wanted: Str) -> Mistake {
  token = @peek()
  found: Text = match token.kind {
    :line_end => "the end of the line"
    :file_end => "the end of the file"
    :name | :number | :quoted | :symbol => "`{token.text}`"
  }

  token.mistake("expected {wanted}, but found {found}")
}

// Skips empty statements, and returns the token after them.
pub fn Tokens.next_statement(edit self) -> Token {
  while @eat("\n") or @eat(";") {}
  @peek()
}

pub fn Tokens.end_statement(self) {
  if @peek().text is not "\n" | ";" | `}` | "" { fail @expected("the end of the line") }
}

// Moves to a block's next statement, or else past its closing brace.
pub fn Tokens.is_in_block(edit self) -> Bool {
  if @next_statement().kind == :file_end { fail @expected("`}`") }
  not @eat(`}`)
}
