// The words, braces and quoted titles that every file is made of.
import scan

// What's wrong with a file.
pub data Mistake { line: Int, message: Text }

data Token { text: Text, line: Int }

// A file's tokens, and how many of them have been read.
pub type Tokens { all: List<Token>, pub readonly position: Size = 0 }

const blanks = ascii_set(" \t;")
const word_ends = ascii_set(" \t;\n#\"\{}")
const title_ends = ascii_set("\"\n")
const name_letters = ascii_set("abcdefghijklmnopqrstuvwxyz0123456789-_")

// Unicode's line breaks, apart from LF. CR LF comes before CR, so that it counts as one.
const other_line_breaks: List<Text> = [
  "\r\n",
  "\r",
  "\u{b}",
  "\u{c}",
  "\u{85}",
  "\u{2028}",
  "\u{2029}",
]

// A comment has to stop wherever its author sees the line end, or it would hide the rules below it.
fn with_line_feeds(take text: Text) -> Text {
  for line_break in other_line_breaks { text = text.replace(line_break, "\n") }
  text
}

pub fn Tokens.new(text: Str) -> Tokens {
  source = with_line_feeds(text.trim_prefix("\u{feff}"))
  var input = scan.new(source), all = List<Token>(), line = 1
  loop {
    input.skip_while(blanks)
    if input.is_at_end() { return Tokens { all } }
    if input.eat("\n") {
      line += 1
    } else if input.eat("#") {
      _ = input.eat_until('\n')
    } else {
      all.push(Token { text: scan_token(edit input, line), line })
    }
  }
}

fn scan_token(edit input: scan.Scanner, line: Int) -> Text {
  start = input.offset()
  if input.eat("\"") {
    _ = input.eat_until_one_of(title_ends)
    if not input.eat("\"") {
      fail Mistake { line, message: "this title has no closing quote" }
    }
  } else if not (input.eat("\{") or input.eat("}")) {
    _ = input.eat_until_one_of(word_ends)
  }

  input.text_since(start)
}

pub fn Tokens.is_at_end(self) -> Bool { @position >= @all.size }

// The line of the token that was read last.
pub fn Tokens.line(self) -> Int {
  if @position == 0 { 1 } else { @all[@position - 1].line }
}

// The tokens that have been read since an earlier position, with a space between them.
pub fn Tokens.text_since(self, start: Size) -> Text {
  @all[start..@position].map(token => token.text).join(" ")
}

// A mistake in the token that was read last.
pub fn Tokens.mistake(self, message: Str) -> Mistake { Mistake { line: @line(), message } }

// Fails, at the first of them, if the tokens read since an earlier position are on several lines.
pub fn Tokens.keep_to_one_line(self, start: Size, what: Str) {
  if start < @position and @all[start].line != @line() {
    fail Mistake { line: @all[start].line, message: "{what} must be on one line" }
  }
}

// The mistake that the next token isn't what's wanted.
pub fn Tokens.expected(self, wanted: Str) -> Mistake {
  next = @all.get(@position) else return @mistake("expected {wanted}, but the file ends")
  Mistake { line: next.line, message: "expected {wanted}, but found `{next.text}`" }
}

// Reads this word if it comes next.
pub fn Tokens.eat(edit self, word: Str) -> Bool {
  is_next = @all.get(@position) is some(next) and next.text == word
  if is_next { @position += 1 }
  is_next
}

pub fn Tokens.keyword(edit self, word: Str) {
  if not @eat(word) { fail @expected("`{word}`") }
}

// Reads the next token with `parse`, which returns none if it isn't what's wanted.
pub fn Tokens.value<T: Owned>(edit self, wanted: Str, parse: fn(Str) -> T?) -> T {
  next = @all.get(@position) else fail @expected(wanted)
  value = parse(next.text) else fail @expected(wanted)
  @position += 1
  value
}

// Names are also used for files, so they have no capitals, dots or slashes.
pub fn Tokens.name(edit self) -> Text {
  @value<Text>("a name of a-z, 0-9, - and _", word => {
    if word.bytes.all(byte => name_letters.has(byte)) and word[0] != '-' { word } else { none }
  })
}

pub fn Tokens.title(edit self) -> Text {
  @value<Text>("a title in quotes", word => {
    title = try word.strip_prefix("\"")?.strip_suffix("\"")
    if title.is_blank() { none } else { title }
  })
}
