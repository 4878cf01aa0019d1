// Splits a text into the pieces that stand for a shorthand's parts, and joins values into one.
import json { Number, Tree }

// Returns none if the text's brackets don't pair up.
pub fn split(text: Str, separator: Char) -> List<Text>? {
  var pieces = List<Text>(), piece = "", awaited = List<Char>()
  for c in text.chars {
    match c {
      '(' => awaited.push(')')
      '[' => awaited.push(']')
      ')' | ']' => if awaited.pop() != c { return none }
      else => {}
    }

    if awaited.is_empty() and separates(c, separator) {
      pieces.push(replace(edit piece, ""))
    } else {
      piece.push_char(c)
    }
  }

  if not awaited.is_empty() { return none }
  pieces.push(piece)
  if separator == ' ' { pieces.retain(kept => not kept.is_empty()) }
  pieces
}

fn separates(c: Char, separator: Char) -> Bool {
  c == separator or (separator == ' ' and c is '\t' | '\n' | '\r')
}

// Returns the number, Boolean or null that the whole piece spells.
pub fn literal(piece: Str) -> Tree? {
  match piece {
    "true" => Tree.bool(true)
    "false" => Tree.bool(false)
    "null" => Tree.null
    else => Tree.number(try Number.of(piece))
  }
}

// Returns none unless the text would be split into just these values' spellings.
pub fn join(values: [Tree], separator: Char) -> Text? {
  var pieces = List<Text>()
  for value in values { pieces.push(try spelling(value)) }
  text = pieces.join("{separator}")
  if split(text, separator) == pieces { text } else { none }
}

fn spelling(value: Tree) -> Text? {
  match value {
    :text(text) => text
    :null | :bool(_) | :number(_) => value.json()
    :list(_) | :object(_) => none
  }
}
