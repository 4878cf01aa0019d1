// Splits a text into the pieces that stand for a shorthand's parts, and joins values into one.
import json { Number, Tree }

// Returns the first `at_most` pieces, or none unless all of the text's brackets pair up. There's
// always a limit, as a text's pieces can take many times the memory that it does.
pub fn split(text: Str, separator: Char, at_most: Size) -> List<Text>? {
  var pieces = List<Text>(), piece = "", awaited = List<Char>()
  for c in text.chars {
    match c {
      '(' => awaited.push(')')
      '[' => awaited.push(']')
      ')' | ']' => if awaited.pop() != c { return none }
      else => {}
    }

    if pieces.size == at_most { continue }
    if not awaited.is_empty() or not separates(c, separator) {
      piece.push_char(c)
    } else if is_piece(piece, separator) {
      pieces.push(replace(edit piece, ""))
    }
  }

  if not awaited.is_empty() { return none }
  if pieces.size < at_most and is_piece(piece, separator) { pieces.push(piece) }
  pieces
}

fn is_piece(text: Str, separator: Char) -> Bool { separator != ' ' or not text.is_empty() }

fn separates(c: Char, separator: Char) -> Bool {
  c == separator or (separator == ' ' and c is '\t' | '\n' | '\r')
}

// Returns the number, Boolean or null that the whole piece spells.
pub fn literal(piece: Str) -> Tree? {
  match piece {
    "true" => Tree.bool(true)
    "false" => Tree.bool(false)
    "null" => Tree.null
    else => Tree.number(try Number.of(piece))
  }
}

// Returns none unless the text would be split into just these values' spellings.
pub fn join(values: [Tree], separator: Char) -> Text? {
  var pieces = List<Text>()
  for value in values { pieces.push(try spelling(value)) }
  text = pieces.join("{separator}")
  if split(text, separator, pieces.size + 1) == pieces { text } else { none }
}

fn spelling(value: Tree) -> Text? {
  match value {
    :text(text) => text
    :null | :bool(_) | :number(_) => value.json()
    :list(_) | :object(_) => none
  }
}
