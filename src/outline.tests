test "statements nest, and comments and blank lines are dropped" {
  [factor, block] =
    read("\u{FEFF}factor side: l r # why\r\n\nblock a\{\n\tshow 1\n}\n") else panic("two")
  expect factor
    == Statement { line: 1, keyword: "factor", arguments: ["side", ":", "l", "r"], body: none }
  expect block.line == 3 and block.arguments == ["a"]
  expect block.body == [Statement { line: 4, keyword: "show", arguments: ["1"], body: none }]
}

test "a brace out of place is reported at its line" {
  expect read("a\n}") fails Mistake { line: 2, .. }
  expect read("a \{\nb \{\n}") fails Mistake { line: 1, .. }
  expect read("a\n\{\n}") fails Mistake { line: 2, .. }
  expect read("a \{ b }") fails Mistake { line: 1, .. }
}

test "text that could take over a terminal is refused" {
  expect read("a\nb \u{1B}[2J") fails Mistake { line: 2, .. }
}

test "nesting is bounded" {
  expect read("a \{\n".repeat(1000) + "}\n".repeat(1000)).size == 1
  expect read("a \{\n".repeat(1001) + "}\n".repeat(1001)) fails Mistake { line: 1001, .. }
}

test "a star gives a count" {
  expect split_count(1, "valid*3") == ("valid", 3) and split_count(1, "valid") == ("valid", 1)
  expect split_count(
    1,
    each("a*", "a*0", "a*-1", "a*2*2", "a*99999999999999999999"),
  ) fails Mistake { .. }
}

test "a count that's clamped is the largest if it's huge, and is still refused if it's 0" {
  expect split_count(1, "a*99999999999999999999", if_huge: :clamp) == ("a", 1 << 56)
  expect split_count(1, each("a*", "a*0", "a*-1"), if_huge: :clamp) fails Mistake { .. }
}

test "no kind of line break lets a comment hide the statement after it" {
  // These are all of the breaks that Unicode makes mandatory.
  ending = each("\n", "\r\n", "\r", "\u{B}", "\u{C}", "\u{85}", "\u{2028}", "\u{2029}")
  text = "{each("", "show 1 ")}#{each("", " why")}{ending}repeat 3{each("", "\n", " # more")}"
  if ending.ends_with("\n") {
    expect read(text).last()?.keyword == "repeat"
  } else {
    expect read(text) fails Mistake { line: 1, .. }
  }
}

test "a comment may have marks of direction, and end with a stray CR" {
  expect read("show 1 # \u{200F}why\r\r\n").size == 1
}

type Piece = word | hash | colon | space | tab | no_break_space

table spelling(piece: Piece) -> Str {
  :word           => "C"
  :hash           => "#"
  :colon          => ":"
  :space          => " "
  :tab            => "\t"
  :no_break_space => "\u{A0}"
}

fn spelled(pieces: [Piece]) -> Text { pieces.map(it => spelling(it)).join("") }

fn is_space(piece: Piece) -> Bool { piece is :space | :tab | :no_break_space }

test "a statement loses only a comment whose # stands alone, and any other # is refused" (
  before: List<Piece>,
  after: List<Piece>,
) {
  code = [Piece.word] + before.filter(it => it != :hash)
  (opening, closing) = each(("", ""), ("block b \{\n", "\r\n}"))
  text = "{opening}{spelled(code)}#{spelled(after)}{closing}"

  from = if code.find_last_where(is_space) is some(at) { at + 1 } else { 0 }
  to = after.find_where(is_space) else after.size
  if from == code.size and to == 0 {
    expect read(text) == read("{opening}{spelled(code)}{closing}")
  } else {
    word = "`{spelled(code[from..])}#{spelled(after[..to])}`"
    expect read(text) fails Mistake { line, message }
      and line == opening.lines().size + 1
      and message.contains(word)
  }
}
