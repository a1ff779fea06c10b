// The rules for values, written slowly from their wording. This shares nothing with the package.

// A word, or one character that's in no word.
data Token { text: Text, is_word: Bool }

fn is_digit_at(chars: [Char], at: Int) -> Bool { chars.get(at) is some('0'..='9') }

fn list_tokens(text: Str) -> List<Token> {
  chars = text.char_list()
  var tokens = List<Token>()
  for at, c in chars {
    is_word = c is 'a'..='z' | 'A'..='Z' | '0'..='9'
      or (c == '.' and is_digit_at(chars, at - 1) and is_digit_at(chars, at + 1))

    if is_word and tokens.last() is some(last) and last.is_word {
      tokens[tokens.size - 1].text.push_char(c)
    } else {
      tokens.push(Token { text: "{c}", is_word })
    }
  }

  tokens
}

// Writes each hex digit as an h, and each other character but a hyphen as a question mark.
fn hex_form(text: Str) -> Text {
  text.char_list()
    .map(c => match c {
      '0'..='9' | 'a'..='f' | 'A'..='F' => "h"
      '-' => "-"
      else => "?"
    })
    .join("")
}

fn text_of(tokens: [Token]) -> Text { tokens.map(token => token.text).join("") }

// The text's fixed pieces and its values in turn, so the values are at the odd indexes.
pub fn cut_at_values(text: Str, is_reply: Bool, prefixes: [Str]) -> List<Text> {
  tokens = list_tokens(text)
  var pieces: List<Text> = [""], at = 0
  while at < tokens.size {
    nine = text_of(tokens[at..].first_items(9))
    if hex_form(nine) == "hhhhhhhh-hhhh-hhhh-hhhh-hhhhhhhhhhhh" {
      pieces.extend([nine, ""])
      at += 9
      continue
    }

    word = tokens[at].text
    chars = word.char_list()
    digits = chars.count(c => c is '0'..='9')
    is_value = is_digit_at(chars, 0)
      or (digits > 0 and not chars.any(c => c is 'g'..='z' | 'G'..='Z'))
      or prefixes.any(prefix => prefix != "" and text_of(tokens[..at]).ends_with(prefix))
    is_status = is_reply and at == 0 and chars.size == 3 and digits == 3
    if tokens[at].is_word and is_value and not is_status {
      pieces.extend([word, ""])
    } else {
      pieces[pieces.size - 1].add(word)
    }

    at += 1
  }

  pieces
}

// The text with each value between « and ».
pub fn mark_values(text: Str, is_reply: Bool, prefixes: [Str]) -> Text {
  var marked = ""
  for index, piece in cut_at_values(text, is_reply, prefixes) {
    marked.add(if index % 2 == 0 { piece } else { "«{piece}»" })
  }

  marked
}

// The things that the rules tell apart, to make random texts of.
pub const fragments: List<Text> = [
  "1",
  "20",
  "503",
  "a",
  "F",
  "g",
  "v",
  ".",
  ".",
  "-",
  " ",
  "/",
  "_",
  "é",
  "\n",
  "\u{1b}",
  ":",
  "2:",
  "550e8400-abcd-41d4-a716-446655440000",
  "abcdefab-",
  "abcd-abcd-ABCD-",
  "abcdefabcdef",
]
