// Splits a workflow file into tokens.
import scan
import unicode
import ./source { Mistake, Place }

pub type Kind = word | number | quoted | symbol | end

pub data Token {
  kind: Kind,
  text: Str,  // A quoted text keeps its quotes, so it can't be taken for a keyword or a symbol.
  place: Place,
  follows_gap: Bool,
}

const digits = ascii_set("0123456789")
const blanks = ascii_set(" \t\r")

// A symbol comes before any other that it starts with.
const symbols: List<Text> = [
  "==",
  "!=",
  "<=",
  ">=",
  "<",
  ">",
  "=",
  "+",
  "-",
  "*",
  "/",
  "%",
  "(",
  ")",
  `{`,
  `}`,
  ",",
  ".",
]

// The last token is always an `end`.
pub fn split(text: Str) -> List<Token> {
  var tokens = List<Token>(), line_number = 0, end = Place { line: 1, column: 1 }
  for line in text.trim_prefix("\u{feff}").split('\n') {
    line_number += 1
    var input = scan.new(line), column = 1
    loop {
      gap = input.eat_while(blanks)
      column += gap.size
      place = Place { line: line_number, column }
      if input.is_at_end() { break }
      if input.eat("#") {
        check_comment(input.rest, place)
        break
      }

      start = input.offset()
      kind = eat_token(edit input, place)
      token = input.text_since(start)
      tokens.push(Token { kind, text: token, place, follows_gap: start == 0 or gap.size > 0 })
      column += token.char_count()
      end = Place { line: line_number, column }
    }
  }

  tokens.push(Token { kind: :end, text: "", place: end, follows_gap: true })
  tokens
}

// An editor may start a new line at a lone CR, and show code there that the check would skip.
fn check_comment(comment: Str, place: Place) {
  for char in comment.trim_end().chars {
    if char is '\r' | '\u{85}' | '\u{2028}' | '\u{2029}' {
      fail Mistake { place, message: "this comment holds a line break that isn't LF or CR LF" }
    }
  }
}

fn eat_token(edit input: scan.Scanner, place: Place) -> Kind {
  whole = input.eat_while(digits)
  if not whole.is_empty() {
    // Otherwise 1 and 01 would pass for different labels in a key.
    if whole.size > 1 and whole.starts_with("0") {
      fail Mistake { place, message: "a number can't start with 0" }
    }

    if input.eat(".") and input.eat_while(digits).is_empty() {
      fail Mistake { place, message: "expected digits after the decimal point" }
    }

    return :number
  }

  word = input.eat_chars_while(char => unicode.is_letter(char) or char is '_' | '0'..='9')
  if not word.is_empty() { return :word }

  if input.eat("\"") {
    _ = input.eat_chars_while(char => char != '"' and not char.is_unsafe_to_print())
    if input.eat("\"") { return :quoted }
    if input.rest.is_blank() {
      fail Mistake { place, message: "this text has no closing quote" }
    }

    fail Mistake { place, message: "a text can't hold a control character" }
  }

  for symbol in symbols {
    if input.eat(symbol) { return :symbol }
  }

  char = input.peek() else panic("split stops at the end of a line")
  shown = if char is '!'..='~' { "`{char}`" } else { "U+{Int(char).hex(4).upper_ascii()}" }
  fail Mistake { place, message: "unexpected character {shown}" }
}
