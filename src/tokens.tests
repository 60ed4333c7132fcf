fn words(text: Str) -> List<Text> { Tokens.new(text).all.map(token => token.text) }

test "braces and titles are tokens, and comments and semicolons aren't" {
  expect words(`a{b;+5%}"Café #1" # c`) == ["a", "\{", "b", "+5%", "}", `"Café #1"`]
}

test "files from Windows are read, and their lines counted" {
  expect Tokens.new("\u{feff}a\r\n# b\r\n\r\nc").all
    == [Token { text: "a", line: 1 }, Token { text: "c", line: 4 }]
}

test "a title ends on its own line" {
  expect words("a\n\"b\nc\"") fails Mistake { line: 2, message: "this title has no closing quote" }
}

test "a name can't lead to another file, or look like an option" {
  var tokens = Tokens.new(each("../bob", "Ana", "a.b", "-a", `"ana"`, ""))
  expect tokens.name() fails Mistake { line: 1, .. }
}
