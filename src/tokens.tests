fn texts(text: Str) -> Text { split(text).map(token => "{token.text}").join("|") }

fn refusal(text: Str) -> Text {
  _ = split(text) catch e { return "{e.place.line}:{e.place.column}: {e.message}" }
  "accepted"
}

test "words, numbers, texts and symbols are split, and comments are dropped" {
  expect texts(`let a_1=b.c<=10.50 # "x`) == "let|a_1|=|b|.|c|<=|10.50|"
  expect texts(`("a # b", 0)`) == `(|"a # b"|,|0|)|`
  expect texts("") == ""
}

test "places count characters, after a byte-order mark and CR LF" {
  found = split("\u{feff}a # first\r\n  transação b\r\n")
  expect found.map(token => (token.place.line, token.place.column))
    == [(1, 1), (2, 3), (2, 13), (2, 14)]
}

test "a bad token is refused where it starts" {
  expect refusal("a ;") == "1:3: unexpected character `;`"
  expect refusal("\n\u{1b}") == "2:1: unexpected character U+001B"
  expect refusal("a \"b\r\n\"") == "1:3: this text has no closing quote"
  expect refusal("\"a\u{1b}\"") == "1:1: a text can't hold a control character"
  expect refusal("01") == "1:1: a number can't start with 0"
  expect refusal("1.x") == "1:1: expected digits after the decimal point"
}

test "a comment can't hide a line" {
  expect refusal("# note\rcall bank.pay()")
    == "1:1: this comment holds a line break that isn't LF or CR LF"
}
