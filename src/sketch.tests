// Draws a small design from a seed, both as the text of a file and as plain values for model.tests.
import random
import ./language

// A condition is a list of words such as "eye=left".
pub type Words = List<Text>

// Each choice is such a word, with its weight.
pub data Factor { name: Text, choices: List<(Text, Int)> }

pub data From { staircase: Text, plus: Int }

pub data Staircase {
  name: Text,
  per: List<Factor>,
  start: Int,
  lowest: Int,
  highest: Int,
  steps: List<Int>,
  down: Int,
  up: Int,
  discard: Int,
  from: From? = none,
}

pub type Rule = run(limit: Int, of: Words) | ban(first: Words, second: Words)
pub data Restriction { line: Int, text: Text, rule: Rule }
pub type Goal = reversals(Int) | correct(Int)

pub data Block {
  name: Text,
  factors: List<Factor>,
  copies: Int = 1,
  passes: Int = 1,
  goal: Goal? = none,
  is_fixed: Bool = false,
  restrictions: List<Restriction> = [],
  children: List<Block> = [],  // There are none if it shows trials.
  shuffles_children: Bool = false,
}

pub data Sketch { text: Text, staircases: List<Staircase>, blocks: List<Block> }

// Writes a design a line at a time, and keeps the plain values in step with the text.
type Pen {
  rng: random.Rng,
  lines: List<Text> = [],
  factors: List<Factor> = [],
  staircases: List<Staircase> = [],
}

pub fn draw(seed: u64) -> Sketch {
  var pen = Pen { rng: random.new(seed) }
  pen.factor("eye", ["left", "right"])
  pen.factor("side", ["left", "right"])
  pen.factor("size", ["small", "medium", "large"].first_items(pen.rng.between(1, 3)))
  pen.linked_staircases(["dim", "fade"], 0.4)

  var blocks = List<Block>()
  for _ in 0..pen.rng.between(1, 2) { blocks.push(pen.block([], pen.rng.below(3))) }
  pen.finish(blocks)
}

// Staircases that mostly start from each other. The first block shows just one of them, for long
// enough that it often has thresholds, which go on changing in the blocks after it.
pub fn draw_linked(seed: u64) -> Sketch {
  var pen = Pen { rng: random.new(seed) }
  pen.factor("eye", ["left", "right"])
  pen.factor("side", ["left", "right"])
  pen.linked_staircases(["dim", "fade", "blur"], 0.8)

  first = pen.staircases.filter_map(it => it.from?.staircase).first() else "dim"
  var opening = pen.open_block("first", pen.factors)
  pen.show(edit opening, [(first, 1)])
  pen.repeat(edit opening, pen.rng.between(5, 15))
  var blocks: List<Block> = [pen.close_block(opening)]
  for _ in 0..3 { blocks.push(pen.block([], pen.rng.below(2))) }
  pen.finish(blocks)
}

// A shuffled block with one restriction, on a factor whose first value is most of a pass. That's
// where the end of one pass can leave too little room in the next.
pub fn draw_lopsided(seed: u64) -> Sketch {
  var pen = Pen { rng: random.new(seed) }
  pen.staircase("dim", [], none)
  rare = ["invalid", "neutral"].first_items(pen.rng.between(1, 2))
  weight = rare.size + pen.rng.between(1, 4)
  cue = pen.cue(weight, rare)
  passes = pen.rng.between(2, 5)
  rule = pen.rule([cue])
  pen.restricted_design([cue], 1, passes, [rule])
}

// A shuffled block of at most 16 entries and 8 conditions, with several restrictions. Most limit
// runs of a whole factor, which leaves few ways to end a pass.
pub fn draw_tangled(seed: u64) -> Sketch {
  var pen = Pen { rng: random.new(seed) }
  pen.staircase("dim", [], none)
  pen.lines.push("factor side: left right")
  side = Factor { name: "side", choices: [("side=left", 1), ("side=right", 1)] }
  rare = ["invalid", "neutral", "double"].first_items(pen.count())
  weight = pen.rng.between(1, 3)
  cue = pen.cue(weight, rare)
  copies = pen.rng.between(1, 8 / (weight + rare.size))
  var rules: List<Rule> = [:run(pen.count(), ["side"]), :run(pen.rng.between(weight, 3), ["cue"])]
  if pen.rng.chance(0.5) { rules[pen.rng.below(2)] = pen.rule([side, cue]) }
  if pen.rng.chance(0.3) { rules.push(pen.rule([side, cue])) }
  passes = pen.rng.between(2, 5)
  pen.restricted_design([side, cue], copies, passes, rules)
}

type Few = Int where 1 <= it <= 3

pub data Shape {
  weight: Few,
  copies: Few,
  passes: Few,
  down: Few,
  up: Few,
  limit: Few,
  is_fixed: Bool,
}

// One block whose two restrictions often conflict, and whose tracks have many reversals.
pub fn Shape.sketch(self) -> Sketch {
  var pen = Pen { rng: random.new(0) }  // Nothing is drawn, since the shape has every choice.
  size = pen.weighted("factor size:", "size", [("small", @weight), ("large", 1)])
  pen.write_staircase(Staircase {
    name: "dim",
    per: [size],
    start: 60,
    lowest: 0,
    highest: 100,
    steps: [30, 20, 10],
    down: @down,
    up: @up,
    discard: 1,
  })

  var block = pen.open_block("main", [size])
  pen.show(edit block, [("dim", 2), ("70", 1)])
  pen.copies(edit block, @copies)
  pen.repeat(edit block, @passes)
  pen.order(edit block, @is_fixed)
  pen.restrict(edit block, :run(@limit, ["size"]))
  pen.restrict(edit block, :ban(["stimulus=70"], ["size=large"]))
  pen.finish([pen.close_block(block)])
}

fn Pen.finish(self, blocks: [Block]) -> Sketch {
  Sketch { text: @lines.join("\n"), staircases: @staircases, blocks }
}

fn Pen.cue(edit self, weight: Int, rare: [Str]) -> Factor {
  @lines.push("factor cue: valid*{weight} {rare.join(" ")}")
  Factor { name: "cue", choices: [("cue=valid", weight)] + rare.map(it => ("cue={it}", 1)) }
}

// Ends the design with a shuffled block of several passes, which may have a block inside.
fn Pen.restricted_design(
  edit self,
  crossed: [Factor],
  copies: Int,
  passes: Int,
  rules: [Rule],
) -> Sketch {
  var block = @open_block("cues", crossed)
  @copies(edit block, copies)
  @repeat(edit block, passes)
  for rule in rules { @restrict(edit block, rule) }
  if @rng.chance(0.25) {
    block.children.push(@block(crossed, 0))
  } else {
    @show(edit block, [("dim", 1)])
  }

  @finish([@close_block(block)])
}

// Some of the items, in any order.
fn Pen.some_of<T: Copy>(edit self, items: [T], fewest: Int, most: Int) -> List<T> {
  var shuffled = copy items
  @rng.shuffle(edit shuffled)
  shuffled.first_items(@rng.between(fewest, most))
}

// Mostly 1, which keeps sessions short.
fn Pen.count(edit self) -> Int {
  if @rng.chance(0.7) { 1 } else { @rng.between(2, 3) }
}

fn Pen.with_weights(edit self, values: [Str]) -> List<(Text, Int)> {
  values.map(value => (copy value, @count()))
}

// Writes a line that lists the values with their weights.
fn Pen.weighted(edit self, lead: Str, name: Str, values: [(Text, Int)]) -> Factor {
  var line: Text = lead, choices = List<(Text, Int)>()
  for (value, weight) in values {
    line.add(if weight == 1 { " {value}" } else { " {value}*{weight}" })
    choices.push(("{name}={value}", weight))
  }

  @lines.push(line)
  Factor { name, choices }
}

fn Pen.factor(edit self, name: Str, values: [Str]) {
  factor = @weighted("factor {name}:", name, @with_weights(values))
  @factors.push(factor)
}

fn names(factors: [Factor]) -> Text { factors.map(it => it.name).join(" ") }

// Each may start from another, above or below it, that has no `per` factor which it lacks.
fn Pen.linked_staircases(edit self, titles: [Str], chance_of_from: F64) {
  var pers = Map<Text, List<Factor>>()
  for title in titles { pers[title] = @some_of(@factors, 0, 3) }
  for title, per in pers {
    others = titles.filter(it => it != title and pers[it].all(factor => per.has(factor)))
    var from: From? = none
    if @rng.chance(chance_of_from) and @rng.choice(others) is some(other) {
      from = From { staircase: other, plus: @rng.between(-3, 3) }
    }

    @staircase(title, per, from)
  }
}

fn Pen.staircase(edit self, name: Str, per: [Factor], from: From?) {
  lowest = @rng.between(-20, 0)
  highest = lowest + @rng.between(1, 30)
  @write_staircase(Staircase {
    name,
    per,
    start: @rng.between(lowest, highest),
    lowest,
    highest,
    steps: @some_of([1, 2, 3, 7], 1, 3),
    down: @rng.between(1, 3),
    up: @count(),
    discard: @rng.below(3),
    from,
  })
}

fn Pen.write_staircase(edit self, drawn: Staircase) {
  @lines += [
    "staircase {drawn.name} \{",
    "start {drawn.start}",
    "range {drawn.lowest} {drawn.highest}",
  ]
  @lines += ["steps {drawn.steps.map(step => "{step}").join(" ")}", "down {drawn.down}"]
  if drawn.up != 1 { @lines.push("up {drawn.up}") }
  if drawn.discard != 0 { @lines.push("discard {drawn.discard}") }
  if not drawn.per.is_empty() { @lines.push("per {names(drawn.per)}") }
  if drawn.from is some(it) {
    @lines.push("from {it.staircase}{if it.plus == 0 { "" } else { " plus {it.plus}" }}")
  }

  @lines.push("}")
  @staircases.push(drawn)
}

// Draws a block with at most `depth` levels of blocks inside it.
fn Pen.block(edit self, outer: [Factor], depth: Int) -> Block {
  name = "b{(@lines.size + 1).zero_pad(3)}"  // No name begins with another.
  var block = @open_block(name, @some_of(@factors.filter(it => not outer.has(it)), 0, 2))
  crossed = outer + block.factors

  var goal: Goal? = none
  if depth == 0 {
    usable = @staircases.filter(it => it.per.all(factor => crossed.has(factor)))
    shown = @some_of(usable.map(it => it.name[..]), 0, 3) + @some_of(["-6", "0.5"], 0, 1)
    @show(edit block, @with_weights(if shown.is_empty() { ["7"] } else { shown }))
    if @rng.chance(0.25) { goal = :correct(@rng.between(0, 4) * 25) }
    if @rng.chance(0.3) and usable.any(it => shown.has(it.name)) { goal = :reversals(@count()) }
  } else {
    for _ in 0..@count() { block.children.push(@block(crossed, @rng.below(depth))) }
    block.shuffles_children = @rng.chance(0.5)
    if block.shuffles_children { @lines.push("blocks shuffled") }
  }

  copies = @count()
  if copies != 1 { @copies(edit block, copies) }
  @repeat(edit block, if depth == 0 { @rng.between(1, 4) } else { @count() }, goal)
  if @rng.chance(0.3) { @order(edit block, is_fixed: true) }
  while not block.factors.is_empty() and block.restrictions.size < 3 and @rng.chance(0.4) {
    @restrict(edit block, @rule(block.factors))
  }

  @close_block(block)
}

// Each method from here to `close_block` writes a line of a block, and notes it in that block.
fn Pen.open_block(edit self, name: Str, crossed: [Factor]) -> Block {
  @lines.push("block {name} \{")
  if not crossed.is_empty() { @lines.push("cross {names(crossed)}") }
  Block { name, factors: crossed }
}

fn Pen.show(edit self, edit block: Block, stimuli: [(Text, Int)]) {
  block.factors.push(@weighted("show", "stimulus", stimuli))
}

fn Pen.copies(edit self, edit block: Block, copies: Int) {
  @lines.push("copies {copies}")
  block.copies = copies
}

fn Pen.repeat(edit self, edit block: Block, passes: Int, goal: Goal? = none) {
  @lines.push(match goal {
    none => "repeat {passes}"
    some(:correct(share)) => "repeat up to {passes} until {share}% correct"
    some(:reversals(count)) => "repeat up to {passes} until {count} reversals"
  })

  block.passes = passes
  block.goal = goal
}

fn Pen.order(edit self, edit block: Block, is_fixed: Bool) {
  @lines.push(if is_fixed { "order fixed" } else { "order shuffled" })
  block.is_fixed = is_fixed
}

fn Pen.restrict(edit self, edit block: Block, rule: Rule) {
  text = match rule {
    :run(limit, of) => "at most {limit} in a row of {of.join(" ")}"
    :ban(first, second) => "never {first.join(" ")} then {second.join(" ")}"
  }

  @lines.push(text)
  block.restrictions.push(Restriction { line: @lines.size, text, rule })
}

fn Pen.close_block(edit self, take block: Block) -> Block {
  @lines.push("}")
  block
}

fn Pen.rule(edit self, factors: [Factor]) -> Rule {
  if @rng.chance(0.6) {
    :run(@rng.between(1, 3), @selection(factors, 0.3))
  } else {
    :ban(@selection(factors, 1.0), @selection(factors, 1.0))
  }
}

// Words such as "side size=small".
fn Pen.selection(edit self, factors: [Factor], chance_of_value: F64) -> Words {
  var words = List<Text>()
  for factor in @some_of(factors, 1, 2) {
    (word, _) = factor.choices[@rng.below(factor.choices.size)]
    words.push(if @rng.chance(chance_of_value) { word } else { factor.name })
  }

  words
}

test "every sketch is a valid design" (seed: u64) {
  expect language.parse(draw(seed).text) succeeds
  expect language.parse(draw_linked(seed).text) succeeds
}
