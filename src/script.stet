// Responses that were written out beforehand, as in "correct*3 wrong s c".
import ./conditions { Count, Values }
import ./level { Level }
import ./outline { Mistake }
import ./response { Response, Subject }

data Run { response: Response, count: Count }

pub type Script { runs: Deque<Run> }

pub fn parse(text: Str) -> Script {
  var runs = Deque<Run>()
  for index, source in text.trim_prefix("\u{FEFF}").lines() {
    line = index + 1
    for repeated in outline.split_words(line, source) {
      (word, count) = outline.split_count(line, repeated)
      response = response_named(word) else fail Mistake {
        line,
        message: "expected correct, wrong or spoiled (or c, w or s), but found `{word}`",
      }

      runs.push_back(Run { response, count })
    }
  }

  Script { runs }
}

table response_named(word: Str) -> Response? {
  "correct" or "c" => :correct
  "wrong" or "w"   => :wrong
  "spoiled" or "s" => :spoiled
  else             => none
}

fn Script.next(edit self) -> Response? {
  run = try @runs.pop_front()
  if Count.of(run.count - 1) is some(count) { @runs.push_front(Run { ..run, count }) }
  run.response
}

pub fn Script.unused(self) -> i128 {
  var total: i128 = 0
  for run in @runs { total += run.count }
  total
}

pub Script is Subject {
  fn respond(edit self, _values: Values, _level: Level) -> Response? { @next() }
}

test "responses come out in order, until there are none" {
  var script = parse("correct*2 w # a slip\n\ns")
  expect script.unused() == 4
  for response in [Response.correct, :correct, :wrong, :spoiled] {
    expect script.next() == response
  }

  expect script.next() is none and script.unused() == 0
}

test "an unknown word is reported at its line" {
  expect parse("c\nyes") fails Mistake { line: 2, .. }
}
