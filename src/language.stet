// Reads a design file. README.md describes the language.
import ./conditions { Condition, Count, Factor, Option, Values }
import ./design { Block, Content, Design, Order, Stimulus, Track, stimulus_factor }
import ./goal { Goal }
import ./level { Level, Percent }
import ./observer { Exception, Observer, Varying }
import ./outline { Body, IfHuge, Statement }
import ./restriction { Restriction, Rule }
import ./staircase { Origin, Procedure, Step }

part language_blocks, language_observers, language_restrictions, language_staircases

// What a design has declared so far.
type Declared {
  factors: Map<Text, Factor> = Map(),
  staircases: Map<Text, DeclaredStaircase> = Map(),
  tracks: List<Track> = [],
  block_names: Set<Text> = Set(),
}

data DeclaredStaircase { per: List<Text>, tracks: List<Size>, from: Statement? }

pub fn parse(text: Str) -> Design {
  file = Statement { line: 1, keyword: "design", arguments: [], body: outline.read(text) }
  body = file.inside(["factor"], ["staircase", "block", "observer"])

  var declared = Declared {}
  for statement in body.all("factor") { declared.add_factor(statement) }
  for statement in body.all("staircase") { declared.add_staircase(statement) }
  for name in declared.staircases.keys() { declared.add_origins(name) }

  var blocks = List<Block>()
  for statement in body.all("block") { blocks.push(declared.block(statement, [])) }
  if blocks.is_empty() { fail file.mistake("a design needs at least one block") }

  var observers = Map<Text, Observer>()
  for statement in body.all("observer") {
    name = statement.title()
    if observers.has(name) {
      fail statement.mistake("there's already an observer named `{name}`")
    }

    observers[name] = declared.observer(statement)
  }

  Design { tracks: declared.tracks, blocks, observers }
}

fn Declared.add_factor(edit self, statement: Statement) {
  [word, ":", _, ..] = statement.arguments else fail statement.expected("factor side: left right")
  name = statement.name(word)
  if name == stimulus_factor {
    fail statement.mistake("the name `{name}` is kept for what a block shows")
  }

  if @factors.has(name) {
    fail statement.mistake("there's already a factor named `{name}`")
  }

  var options = List<Option>()
  for weighted in statement.arguments[2..] {
    (value, weight) = outline.split_count(statement.line, weighted, if_huge: :clamp)
    options.push(Option { value: statement.name(value), weight })
  }

  refuse_repeats(statement, options.map(option => option.value))
  @factors[name] = Factor { name, options }
}

// Looks up the factors that a statement lists.
fn Declared.listed_factors(self, statement: Statement) -> List<Factor> {
  if statement.arguments.is_empty() { fail statement.expected("{statement.keyword} side size") }
  refuse_repeats(statement, statement.arguments)
  statement.arguments.map(name => {
    @factors.get(name) else fail statement.mistake("there's no factor named `{name}`")
  })
}

fn refuse_repeats(statement: Statement, words: [Text]) {
  var seen = Set<Text>()
  for word in words {
    if seen.has(word) { fail statement.mistake("`{word}` is listed twice") }
    seen.add(word)
  }
}

// Reads a line such as `up 2`, which may be left out to mean 1.
fn count_or_one(line: Statement?, if_huge: IfHuge = :refuse) -> Count {
  statement = line else return 1
  statement.count(statement.argument("{statement.keyword} 2"), if_huge)
}
