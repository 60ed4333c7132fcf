fn words(text: Str) -> List<Text> { Tokens.new(text).all.map(token => token.text) }

test "braces and titles are tokens, and comments and semicolons aren't" {
  expect words(`a{b;+5%}"Café #1" # c`) == ["a", "\{", "b", "+5%", "}", `"Café #1"`]
}

test "files from Windows are read, and their lines counted" {
  expect Tokens.new("\u{feff}a\r\n# b\r\n\r\nc").all
    == [Token { text: "a", line: 1 }, Token { text: "c", line: 4 }]
}

test "a title ends on its own line" {
  expect words("a\n\"b\nc\"") fails Mistake { line: 2, message: "this title has no closing quote" }
}

test "a name can't lead to another file, or look like an option" {
  var tokens = Tokens.new(each("../bob", "Ana", "a.b", "-a", `"ana"`, ""))
  expect tokens.name() fails Mistake { line: 1, .. }
}

// Every line break that Unicode has.
table LineBreak       | text: Str {
  line_feed           | "\n"
  windows             | "\r\n"
  carriage_return     | "\r"
  vertical_tab        | "\u{b}"
  form_feed           | "\u{c}"
  next_line           | "\u{85}"
  line_separator      | "\u{2028}"
  paragraph_separator | "\u{2029}"
}

type Piece = word | title | brace
data Line { pieces: List<Piece>, comment: Text?, end: LineBreak }

fn Piece.text(self, line_number: Int) -> Text {
  match self {
    :word => "w{line_number}"
    :title => "\"Café #{line_number}; \{…}\""
    :brace => "}"
  }
}

test "whatever ends each line, all that's outside a comment is read, with its line's number" (
  lines: List<Line>,
) {
  var text = "", written = List<Token>()
  for at, line in lines {
    // The indent keeps one line's CR apart from an empty line's LF.
    text.add(" ")
    tokens = line.pieces.map(piece => Token { text: piece.text(at + 1), line: at + 1 })
    text.add(tokens.map(token => token.text).join(" "))
    written.extend(tokens)
    if line.comment is some(comment) {
      text.add("#")
      for letter in comment.chars {
        if not LineBreak.all.any(end => end.text == "{letter}") { text.push_char(letter) }
      }
    }

    text.add(line.end.text)
  }

  expect Tokens.new(text).all == written
}
