// Draws a small design from a seed, both as the text of a file and as plain values for model.tests.
import random
import ./language

// A condition is a list of words such as "eye=left".
pub type Words = List<Text>

// Each choice is such a word, with its weight.
pub data Factor { name: Text, choices: List<(Text, Int)> }

pub data From { staircase: Text, plus: Int }

pub data Staircase {
  name: Text,
  per: List<Factor>,
  start: Int,
  lowest: Int,
  highest: Int,
  steps: List<Int>,
  down: Int,
  up: Int,
  discard: Int,
  from: From? = none,
}

pub type Rule = run(limit: Int, of: Words) | ban(first: Words, second: Words)
pub data Restriction { line: Int, text: Text, rule: Rule }
pub type Goal = reversals(Int) | correct(Int)

pub data Block {
  name: Text,
  factors: List<Factor>,
  copies: Int,
  passes: Int,
  goal: Goal?,
  is_fixed: Bool,
  restrictions: List<Restriction>,
  children: List<Block>,  // There are none if it shows trials.
  shuffles_children: Bool,
}

pub data Sketch { text: Text, staircases: List<Staircase>, blocks: List<Block> }

type Pen {
  rng: random.Rng,
  lines: List<Text> = [],
  factors: List<Factor> = [],
  staircases: List<Staircase> = [],
}

pub fn draw(seed: u64) -> Sketch {
  var pen = Pen { rng: random.new(seed) }
  pen.factor("eye", ["left", "right"])
  pen.factor("side", ["left", "right"])
  pen.factor("size", ["small", "medium", "large"].first_items(pen.rng.between(1, 3)))
  pen.linked_staircases(["dim", "fade"], 0.4)

  var blocks = List<Block>()
  for _ in 0..pen.rng.between(1, 2) { blocks.push(pen.block([], pen.rng.below(3))) }
  Sketch { text: pen.lines.join("\n"), staircases: pen.staircases, blocks }
}

// Staircases that mostly start from each other. The first block shows just one of them, for long
// enough that it often has thresholds, which go on changing in the blocks after it.
pub fn draw_linked(seed: u64) -> Sketch {
  var pen = Pen { rng: random.new(seed) }
  pen.factor("eye", ["left", "right"])
  pen.factor("side", ["left", "right"])
  pen.linked_staircases(["dim", "fade", "blur"], 0.8)

  first = pen.staircases.filter_map(it => it.from?.staircase).first() else "dim"
  passes = pen.rng.between(5, 15)
  pen.lines += ["block first \{", "cross eye side", "show {first}", "repeat {passes}", "}"]
  var blocks: List<Block> = [
    Block {
      name: "first",
      factors: pen.factors + [Factor { name: "stimulus", choices: [("stimulus={first}", 1)] }],
      copies: 1,
      passes,
      goal: none,
      is_fixed: false,
      restrictions: [],
      children: [],
      shuffles_children: false,
    },
  ]
  for _ in 0..3 { blocks.push(pen.block([], pen.rng.below(2))) }
  Sketch { text: pen.lines.join("\n"), staircases: pen.staircases, blocks }
}

// A shuffled block with one restriction, on a factor whose first value is most of a pass. That's
// where the end of one pass can leave too little room in the next.
pub fn draw_lopsided(seed: u64) -> Sketch {
  var pen = Pen { rng: random.new(seed) }
  pen.staircase("dim", [], none)
  rare = ["invalid", "neutral"].first_items(pen.rng.between(1, 2))
  weight = rare.size + pen.rng.between(1, 4)
  cue = pen.cue(weight, rare)
  passes = pen.rng.between(2, 5)
  rule = pen.rule([cue])
  pen.restricted_design([cue], 1, passes, [rule])
}

// A shuffled block of at most 16 entries and 8 conditions, with several restrictions. Most limit
// runs of a whole factor, which leaves few ways to end a pass.
pub fn draw_tangled(seed: u64) -> Sketch {
  var pen = Pen { rng: random.new(seed) }
  pen.staircase("dim", [], none)
  pen.lines.push("factor side: left right")
  side = Factor { name: "side", choices: [("side=left", 1), ("side=right", 1)] }
  rare = ["invalid", "neutral", "double"].first_items(pen.count())
  weight = pen.rng.between(1, 3)
  cue = pen.cue(weight, rare)
  copies = pen.rng.between(1, 8 / (weight + rare.size))
  var rules: List<Rule> = [:run(pen.count(), ["side"]), :run(pen.rng.between(weight, 3), ["cue"])]
  if pen.rng.chance(0.5) { rules[pen.rng.below(2)] = pen.rule([side, cue]) }
  if pen.rng.chance(0.3) { rules.push(pen.rule([side, cue])) }
  passes = pen.rng.between(2, 5)
  pen.restricted_design([side, cue], copies, passes, rules)
}

fn Pen.cue(edit self, weight: Int, rare: [Str]) -> Factor {
  @lines.push("factor cue: valid*{weight} {rare.join(" ")}")
  Factor { name: "cue", choices: [("cue=valid", weight)] + rare.map(it => ("cue={it}", 1)) }
}

// Ends the design with a shuffled block of several passes, which may have a block inside.
fn Pen.restricted_design(
  edit self,
  crossed: [Factor],
  copies: Int,
  passes: Int,
  rules: [Rule],
) -> Sketch {
  @lines += ["block cues \{", "cross {names(crossed)}", "copies {copies}", "repeat {passes}"]
  restrictions = rules.map(rule => @restriction(rule))
  var factors = copy crossed, children = List<Block>()
  if @rng.chance(0.25) {
    children.push(@block(crossed, 0))
  } else {
    @lines.push("show dim")
    factors.push(Factor { name: "stimulus", choices: [("stimulus=dim", 1)] })
  }

  @lines.push("}")
  block = Block {
    name: "cues",
    factors,
    copies,
    passes,
    goal: none,
    is_fixed: false,
    restrictions,
    children,
    shuffles_children: false,
  }

  Sketch { text: @lines.join("\n"), staircases: @staircases, blocks: [block] }
}

// Some of the items, in any order.
fn Pen.some_of<T: Copy>(edit self, items: [T], fewest: Int, most: Int) -> List<T> {
  var shuffled = copy items
  @rng.shuffle(edit shuffled)
  shuffled.first_items(@rng.between(fewest, most))
}

// Mostly 1, which keeps sessions short.
fn Pen.count(edit self) -> Int {
  if @rng.chance(0.7) { 1 } else { @rng.between(2, 3) }
}

// Writes a line that lists the values with their weights.
fn Pen.weighted(edit self, lead: Str, name: Str, values: [Str]) -> Factor {
  var line: Text = lead, choices = List<(Text, Int)>()
  for value in values {
    weight = @count()
    line.add(if weight == 1 { " {value}" } else { " {value}*{weight}" })
    choices.push(("{name}={value}", weight))
  }

  @lines.push(line)
  Factor { name, choices }
}

fn Pen.factor(edit self, name: Str, values: [Str]) {
  factor = @weighted("factor {name}:", name, values)
  @factors.push(factor)
}

fn names(factors: [Factor]) -> Text { factors.map(it => it.name).join(" ") }

// Each may start from another, above or below it, that has no `per` factor which it lacks.
fn Pen.linked_staircases(edit self, titles: [Str], chance_of_from: F64) {
  var pers = Map<Text, List<Factor>>()
  for title in titles { pers[title] = @some_of(@factors, 0, 3) }
  for title, per in pers {
    others = titles.filter(it => it != title and pers[it].all(factor => per.has(factor)))
    var from: From? = none
    if @rng.chance(chance_of_from) and @rng.choice(others) is some(other) {
      from = From { staircase: other, plus: @rng.between(-3, 3) }
    }

    @staircase(title, per, from)
  }
}

fn Pen.staircase(edit self, name: Str, per: [Factor], from: From?) {
  lowest = @rng.between(-20, 0)
  highest = lowest + @rng.between(1, 30)
  drawn = Staircase {
    name,
    per,
    start: @rng.between(lowest, highest),
    lowest,
    highest,
    steps: @some_of([1, 2, 3, 7], 1, 3),
    down: @rng.between(1, 3),
    up: @count(),
    discard: @rng.below(3),
    from,
  }

  @lines += ["staircase {name} \{", "start {drawn.start}", "range {lowest} {highest}"]
  @lines += ["steps {drawn.steps.map(step => "{step}").join(" ")}", "down {drawn.down}"]
  if drawn.up != 1 { @lines.push("up {drawn.up}") }
  if drawn.discard != 0 { @lines.push("discard {drawn.discard}") }
  if not drawn.per.is_empty() { @lines.push("per {names(drawn.per)}") }
  if from is some(it) {
    @lines.push("from {it.staircase}{if it.plus == 0 { "" } else { " plus {it.plus}" }}")
  }

  @lines.push("}")
  @staircases.push(drawn)
}

// Draws a block with at most `depth` levels of blocks inside it.
fn Pen.block(edit self, outer: [Factor], depth: Int) -> Block {
  name = "b{(@lines.size + 1).zero_pad(3)}"  // No name begins with another.
  @lines.push("block {name} \{")
  var factors = @some_of(@factors.filter(it => not outer.has(it)), 0, 2)
  if not factors.is_empty() { @lines.push("cross {names(factors)}") }
  crossed = outer + factors

  var children = List<Block>(), shuffles_children = false, goal: Goal? = none
  if depth == 0 {
    usable = @staircases.filter(it => it.per.all(factor => crossed.has(factor)))
    shown = @some_of(usable.map(it => it.name[..]), 0, 3) + @some_of(["-6", "0.5"], 0, 1)
    factors.push(@weighted("show", "stimulus", if shown.is_empty() { ["7"] } else { shown }))
    if @rng.chance(0.25) { goal = :correct(@rng.between(0, 4) * 25) }
    if @rng.chance(0.3) and usable.any(it => shown.has(it.name)) { goal = :reversals(@count()) }
  } else {
    for _ in 0..@count() { children.push(@block(crossed, @rng.below(depth))) }
    shuffles_children = @rng.chance(0.5)
    if shuffles_children { @lines.push("blocks shuffled") }
  }

  copies = @count()
  if copies != 1 { @lines.push("copies {copies}") }
  passes = if depth == 0 { @rng.between(1, 4) } else { @count() }
  @lines.push(match goal {
    none => "repeat {passes}"
    some(:correct(share)) => "repeat up to {passes} until {share}% correct"
    some(:reversals(count)) => "repeat up to {passes} until {count} reversals"
  })

  is_fixed = @rng.chance(0.3)
  if is_fixed { @lines.push("order fixed") }

  var restrictions = List<Restriction>()
  while not factors.is_empty() and restrictions.size < 3 and @rng.chance(0.4) {
    rule = @rule(factors)
    restrictions.push(@restriction(rule))
  }

  @lines.push("}")
  Block { name, factors, copies, passes, goal, is_fixed, restrictions, children, shuffles_children }
}

fn Pen.rule(edit self, factors: [Factor]) -> Rule {
  if @rng.chance(0.6) {
    :run(@rng.between(1, 3), @selection(factors, 0.3))
  } else {
    :ban(@selection(factors, 1.0), @selection(factors, 1.0))
  }
}

fn Pen.restriction(edit self, rule: Rule) -> Restriction {
  text = match rule {
    :run(limit, of) => "at most {limit} in a row of {of.join(" ")}"
    :ban(first, second) => "never {first.join(" ")} then {second.join(" ")}"
  }

  @lines.push(text)
  Restriction { line: @lines.size, text, rule }
}

// Words such as "side size=small".
fn Pen.selection(edit self, factors: [Factor], chance_of_value: F64) -> Words {
  var words = List<Text>()
  for factor in @some_of(factors, 1, 2) {
    (word, _) = factor.choices[@rng.below(factor.choices.size)]
    words.push(if @rng.chance(chance_of_value) { word } else { factor.name })
  }

  words
}

test "every sketch is a valid design" (seed: u64) {
  expect language.parse(draw(seed).text) succeeds
  expect language.parse(draw_linked(seed).text) succeeds
}
