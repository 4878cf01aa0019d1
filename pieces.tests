import ./tests/model { pieces_of }

fn split_all(text: Str, separator: Char) -> List<Text>? { split(text, separator, text.size + 1) }

test split_all {
  " 4 \t\r\n8\n", ' '      => ["4", "8"]
  "a\u{c}b\u{a0}c", ' '    => ["a\u{c}b\u{a0}c"]
  " \t", ' '               => []
  "", ' '                  => []
  "", ':'                  => [""]
  ":a:: b :", ':'          => ["", "a", "", " b ", ""]
  "a\t\tb c", '\t'         => ["a", "", "b c"]
  "é×ø", '×'               => ["é", "ø"]
  "f(a [b (c)] d)e g", ' ' => ["f(a [b (c)] d)e", "g"]
  "[::1]:80", ':'          => ["[::1]", "80"]
  `"a b" c\ d {e f}`, ' '  => [`"a`, `b"`, `c\`, "d", `{e`, `f}`]
}

test "brackets have to pair up" {
  expect split_all(each("(", "[", ")", "]", "(]", "[)", ")(", "([)]", "(()", "())"), ' ') is none
}

test "every text of up to five awkward characters is split as in the model, up to any limit" {
  separator: Char = each(' ', '×')
  var texts: List<Text> = [""]
  for _ in 0..5 {
    texts = texts.flat_map(text => "()[] \n×é".char_list().map(c => "{text}{c}"))
    for text in texts {
      expected = pieces_of(text, separator)
      for at_most in 0..=6 {
        expect (text, split(text, separator, at_most))
          == (text, expected.map(all => copy all.first_items(at_most)))
      }
    }
  }
}

test "a literal keeps its spelling" {
  piece = each("0", "-0", "80", "1.50", "1E+2", "1e999", "true", "false", "null")
  expect literal(piece)?.json() == piece
}

test "nothing else is a literal" {
  piece =
    each("", "04", "+1", "1.", ".5", "-", " 80", "80\n", "1px", "NaN", "True", "[1]", `{}`, `""`)
  expect literal(piece) is none
}
