// Reads `block NAME { … }`.
part of language

// `outer` has the factors that the enclosing blocks cross.
fn Declared.block(edit self, statement: Statement, outer: [Factor]) -> Block {
  name = statement.title()
  if @block_names.has(name) {
    fail statement.mistake("there's already a block named `{name}`")
  }

  @block_names.add(name)
  body = statement.inside(
    ["cross", "show", "copies", "order", "repeat", "at", "never", "blocks"],
    ["block"],
  )

  var factors = @read_cross(body.optional("cross"), outer)
  content = if body.optional("show") is some(show) {
    if (body.all("block") + body.all("blocks")).first() is some(stray) {
      fail stray.mistake("a block that shows trials can't have blocks inside it too")
    }

    (shown, stimuli) = @read_show(show, outer + factors)
    factors.push(shown)
    Content.trial(stimuli)
  } else {
    enclosing = outer + factors
    var children = List<Block>()
    for child in body.all("block") { children.push(@block(child, enclosing)) }
    if children.is_empty() {
      fail statement.mistake("this block needs a `show` line, or blocks inside it")
    }

    Content.blocks(children, read_order(body.optional("blocks"), :fixed))
  }

  copies = count_or_one(body.optional("copies"), if_huge: :clamp)
  crossed = conditions.cross(factors, copies) catch conditions.TooMany(_) {
    limit = conditions.max_total.with_commas()
    fail statement.mistake("one pass of this block has more than the limit of {limit} entries")
  }

  (passes, goal) = read_repeat(body.optional("repeat"), content)
  Block {
    name,
    factors,
    conditions: crossed,
    copies,
    order: read_order(body.optional("order"), :shuffled),
    restrictions: read_restrictions(body, factors, crossed),
    passes,
    goal,
    content,
  }
}

fn Declared.read_cross(self, line: Statement?, outer: [Factor]) -> List<Factor> {
  statement = line else return []
  factors = @listed_factors(statement)
  if factors.first_where(factor => outer.has(factor)) is some(factor) {
    fail statement.mistake("`{factor.name}` is already crossed by an enclosing block")
  }

  factors
}

// Returns the stimulus factor, and what each of its values stands for.
fn Declared.read_show(
  self,
  statement: Statement,
  crossed: [Factor],
) -> (Factor, Map<Text, Stimulus>) {
  if statement.arguments.is_empty() { fail statement.expected("show 0.2 0.4") }

  var options = List<Option>(), stimuli = Map<Text, Stimulus>()
  for weighted in statement.arguments {
    (word, weight) = outline.split_count(statement.line, weighted, if_huge: :clamp)
    stimulus = @stimulus(statement, word, crossed)
    value = if stimulus is :constant(constant) { level.text(constant) } else { word }
    options.push(Option { value, weight })
    stimuli[value] = stimulus
  }

  refuse_repeats(statement, options.map(option => option.value))
  (Factor { name: stimulus_factor, options }, stimuli)
}

fn Declared.stimulus(self, statement: Statement, word: Str, crossed: [Factor]) -> Stimulus {
  if looks_like_number(word) { return :constant(statement.level(word)) }

  staircase =
    @staircases.get(word) else fail statement.mistake("there's no staircase named `{word}`")
  for name in staircase.per {
    if not crossed.any(factor => factor.name == name) {
      fail statement.mistake("`{word}` runs per `{name}`, which isn't crossed here")
    }
  }

  :staircase(staircase.tracks)
}

fn read_order(line: Statement?, usual: Order) -> Order {
  statement = line else return usual
  form = "{statement.keyword} fixed` or `{statement.keyword} shuffled"
  Order.from_name(statement.argument(form)) else fail statement.expected(form)
}

fn read_repeat(line: Statement?, content: Content) -> (Count, Goal?) {
  statement = line else return (1, none)
  form = "repeat 3`, `repeat up to 40 until 8 reversals` or `repeat up to 3 until 80% correct"
  if statement.arguments is [passes] { return (statement.count(passes), none) }
  ["up", "to", most, "until", amount, unit] = statement.arguments else fail statement.expected(form)
  :trial(stimuli) =
    content else fail statement.mistake("only a block that shows trials can have `until`")

  goal: Goal = match unit {
    "correct" => :correct(statement.percent(amount))
    "reversal" | "reversals" => {
      if not stimuli.any((_, stimulus) => stimulus is :staircase(_)) {
        fail statement.mistake("this block shows no staircase, so it has no reversals")
      }

      :reversals(statement.count(amount))
    }
    else => fail statement.expected(form)
  }

  (statement.count(most), goal)
}
