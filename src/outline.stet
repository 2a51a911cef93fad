// The shape of a design file, with no regard to its meaning: a statement is a line of words, and
// one that ends in `{` owns the statements up to a line with `}`.
import unicode
import ./conditions { Count }
import ./level { Level, Percent }

pub data Mistake { line: Int, message: Text }

pub data Statement { line: Int, keyword: Text, arguments: List<Text>, body: List<Statement>? }

// Blocks are read and run by recursion, which needs some bound to stay within the stack.
const max_nesting = 1000

pub fn read(text: Str) -> List<Statement> {
  var open = List<Statement>(), outer = List<List<Statement>>(), current = List<Statement>()
  for index, source in text.trim_prefix("\u{FEFF}").lines() {
    line = index + 1
    var words = split_words(line, source)
    if words.is_empty() { continue }
    check_comment(line, source)

    if words == ["}"] {
      head = open.pop() else fail Mistake { line, message: "this } has nothing to close" }
      body = replace(edit current, outer.pop() else panic("each open statement has an outer list"))
      current.push(Statement { ..head, body })
      continue
    }

    has_body = words.size > 1 and words.last() == "\{"
    if has_body { _ = words.pop() }
    if words.has("\{") or words.has("}") {
      fail Mistake {
        line,
        message: "put \{ at the end of the line it belongs to, and } on a line of its own",
      }
    }

    keyword = words.remove(0)
    statement = Statement { line, keyword, arguments: words, body: none }
    if not has_body {
      current.push(statement)
      continue
    }

    if open.size == max_nesting {
      fail statement.mistake("this is nested more than {max_nesting} deep")
    }

    open.push(statement)
    outer.push(replace(edit current, []))
  }

  if open.last() is some(unclosed) { fail unclosed.mistake("this \{ is never closed") }
  current
}

// After a statement, a `#` that touches a word may be meant as part of it, as in `C#` or `#00ff00`.
fn check_comment(line: Int, source: Str) {
  if unicode.words(source).first_where(it => it.has('#')) is some(word) and word != "#" {
    fail Mistake { line, message: "in `{word}`, # needs a space on each side to begin a comment" }
  }
}

// Splits a line at its spaces, and drops its comment. A colon or a brace is a word by itself.
pub fn split_words(line: Int, source: Str) -> List<Text> {
  // An editor would show a new line there, but a comment would run on through it.
  if unicode.trim(source).chars.any(is_line_break) {
    fail Mistake { line, message: "there's a line break here that isn't LF or CR LF" }
  }

  (code, _) = source.cut('#')
  if code.chars.any(it => it != '\t' and it.is_unsafe_to_print()) {
    fail Mistake { line, message: "there's a control character in this line" }
  }

  spaced = code.replace(":", " : ").replace("\{", " \{ ").replace("}", " } ")
  unicode.words(spaced).map(word => copy word)
}

fn is_line_break(c: Char) -> Bool { c is '\n'..='\r' | '\u{85}' | '\u{2028}' | '\u{2029}' }

// What to do with a number that's too large for a Count. Most are refused at once, at their own
// line. A weight or a number of copies is clamped to the largest Count, so that a block that uses
// it is refused for its size, like any other that's over the limit.
pub type IfHuge = refuse | clamp

fn to_count(word: Str, if_huge: IfHuge) -> Count? {
  match if_huge {
    :refuse => Count.of(try word.parse_digits(10))
    :clamp => Count.of(try word.parse_size_clamped())
  }
}

// Splits a word such as "valid*3" into "valid" and 3. With no star, the count is 1.
pub fn split_count(line: Int, word: Str, if_huge: IfHuge = :refuse) -> (Text, Count) {
  (item, some(times)) = word.cut('*') else return (word, 1)
  count = to_count(times, if_huge)
    else fail Mistake { line, message: "in `{word}`, * needs a whole number of 1 or more" }
  (item, count)
}

fn to_percent(word: Str) -> Percent? { Percent.of(try level.read(try word.strip_suffix("%"))) }

pub fn Statement.mistake(self, message: Str) -> Mistake { Mistake { line: @line, message } }

// The mistake of a statement that isn't in the given form.
pub fn Statement.expected(self, form: Str) -> Mistake { @mistake("write this as in `{form}`") }

pub fn Statement.count(self, word: Str, if_huge: IfHuge = :refuse) -> Count {
  to_count(word, if_huge)
    else fail @mistake("expected a whole number of 1 or more, but found `{word}`")
}

pub fn Statement.level(self, word: Str) -> Level {
  level.read(word)
    else fail @mistake("expected a number of up to 12 digits and 6 decimals, but found `{word}`")
}

pub fn Statement.percent(self, word: Str) -> Percent {
  to_percent(word) else fail @mistake("expected a share from 0% to 100%, but found `{word}`")
}

// The only argument of a statement that has the given form.
pub fn Statement.argument(self, form: Str) -> Text {
  [word] = @arguments else fail @expected(form)
  word
}

// The one argument of a statement that opens a body, as in `block practice {`.
pub fn Statement.title(self) -> Text {
  form = "{@keyword} NAME \{"
  if @body is none { fail @expected(form) }
  @name(@argument(form))
}

// Names are printed beside these marks, so they can't have any themselves.
const punctuation = ascii_set("=*:,[]")

pub fn Statement.name(self, word: Str) -> Text {
  if word.is_empty() or word.find_in(punctuation) is not none {
    fail @mistake("`{word}` can't be a name, which has to be a word with none of = * : , [ ]")
  }

  word
}

// The statements between a pair of braces, looked up by their keywords.
pub type Body { owner: Statement }

// Fails unless every statement inside has a known keyword, and only those in `nesting` have bodies.
pub fn Statement.inside(self, plain: [Str], nesting: [Str] = []) -> Body {
  for statement in @body else [] {
    if plain.has(statement.keyword) {
      if statement.body is not none { fail statement.mistake("`{statement.keyword}` takes no \{") }
    } else if not nesting.has(statement.keyword) {
      known = (plain + nesting).join(", ")
      fail statement.mistake("`{statement.keyword}` means nothing here: expected one of {known}")
    }
  }

  Body { owner: self }
}

pub fn Body.all(self, keyword: Str) -> List<Statement> {
  (@owner.body else []).filter(statement => statement.keyword == keyword)
}

pub fn Body.optional(self, keyword: Str) -> Statement? {
  found = @all(keyword)
  if found is [first, second, ..] {
    fail second.mistake("`{keyword}` was already given, on line {first.line}")
  }

  found.first()
}

pub fn Body.required(self, keyword: Str) -> Statement {
  @optional(keyword) else fail @owner.mistake("this {@owner.keyword} needs a `{keyword}` line")
}
