// Reads `staircase NAME { … }`.
part of language

// Adds a track for each combination of the factors after `per`, or just one if there are none.
fn Declared.add_staircase(edit self, statement: Statement) {
  name = statement.title()
  if looks_like_number(name) {
    fail statement.mistake("a staircase's name can't begin like a number")
  }

  if @staircases.has(name) {
    fail statement.mistake("there's already a staircase named `{name}`")
  }

  body = statement.inside(["start", "range", "steps", "down", "up", "discard", "per", "from"])
  procedure = read_procedure(body)

  var per = List<Factor>()
  if body.optional("per") is some(line) { per = @listed_factors(line) }
  combinations = conditions.cross(per.map(without_weights), 1) catch conditions.TooMany(_) {
    limit = conditions.max_total.with_commas()
    fail statement.mistake("this staircase has more than the limit of {limit} tracks")
  }

  var tracks = List<Size>()
  for combination in combinations {
    tracks.push(@tracks.size)
    @tracks.push(Track { staircase: name, values: combination.values, procedure })
  }

  from = body.optional("from")
  @staircases[name] = DeclaredStaircase { per: per.map(factor => factor.name), tracks, from }
}

// Follows a staircase's `from` line, which may name one that's written below it. Each track takes
// from the one whose values it shares.
fn Declared.add_origins(edit self, name: Str) {
  own = @staircases[name]
  line = own.from else return
  (other_name, offset) = read_from(line)
  other =
    @staircases.get(other_name) else fail line.mistake("there's no staircase named `{other_name}`")
  if other_name == name {
    fail line.mistake("`{name}` can't start from its own threshold")
  }

  if other.per.first_where(factor => not own.per.has(factor)) is some(factor) {
    fail line.mistake("`{other_name}` runs per `{factor}`, but `{name}` doesn't")
  }

  by_values = Map.of(other.tracks, at => (values_of(@tracks[at], other.per), at))
  for at in own.tracks {
    track = by_values[values_of(@tracks[at], other.per)]
    @tracks[at].procedure.origin = Origin { track, offset }
  }
}

fn values_of(track: Track, factors: [Text]) -> List<Text> {
  factors.map(factor => track.values[factor])
}

// Returns the staircase that's named, and the number to add.
fn read_from(line: Statement) -> (Text, Level) {
  match line.arguments {
    [name] => (name, 0)
    [name, "plus", number] => (name, line.level(number))
    else => fail line.expected("from coarse` or `from coarse plus 0.1")
  }
}

// A value has one track, however often it comes up.
fn without_weights(factor: Factor) -> Factor {
  Factor { name: factor.name, options: factor.options.map(it => Option { value: it.value }) }
}

fn looks_like_number(word: Str) -> Bool { word.get(0) is some('0'..='9' | '-' | '+' | '.') }

fn read_procedure(body: Body) -> Procedure {
  range = body.required("range")
  [low, high] = range.arguments else fail range.expected("range 0 1")
  lowest = range.level(low)
  highest = range.level(high)
  if lowest >= highest {
    fail range.mistake("a range goes from a lower level to a higher one")
  }

  start_line = body.required("start")
  start = start_line.level(start_line.argument("start 0.5"))
  if start < lowest or start > highest { fail start_line.mistake("the start is outside the range") }

  steps_line = body.required("steps")
  steps = steps_line.arguments.map(word => {
    Step.of(steps_line.level(word)) else fail steps_line.mistake("a step has to be more than 0")
  })

  if steps.is_empty() { fail steps_line.expected("steps 0.1 0.05") }

  var discard = 0
  if body.optional("discard") is some(line) {
    discard = line.argument("discard 2").parse_digits(10) else fail line.expected("discard 2")
  }

  down = count_or_one(body.required("down"))
  up = count_or_one(body.optional("up"))
  Procedure { start, lowest, highest, steps, down, up, discard }
}
