// Reads a block's `at most …` and `never …` lines. `factors` are those that the block itself
// crosses.
part of language

fn read_restrictions(body: Body, factors: [Factor], crossed: [Condition]) -> List<Restriction> {
  statements = (body.all("at") + body.all("never")).sorted_by(statement => statement.line)
  statements.map(statement => Restriction {
    line: statement.line,
    text: "{statement.keyword} {statement.arguments.join(" ")}",
    rule: if statement.keyword == "at" {
      read_run(statement, factors, crossed)
    } else {
      read_ban(statement, factors, crossed)
    },
  })
}

fn read_run(statement: Statement, factors: [Factor], crossed: [Condition]) -> Rule {
  ["most", limit, "in", "a", "row", "of", _, ..] =
    statement.arguments else fail statement.expected("at most 2 in a row of side")
  selection = read_selection(statement, statement.arguments[6..], factors)
  restriction.limit_runs(statement.count(limit), selection.alike, selection.wanted, crossed)
}

fn read_ban(statement: Statement, factors: [Factor], crossed: [Condition]) -> Rule {
  form = "never side=left then size=small"
  words = statement.arguments
  middle = words.find("then") else fail statement.expected(form)
  first = read_values(statement, words[..middle], factors, form)
  second = read_values(statement, words[middle + 1..], factors, form)
  restriction.ban(first, second, crossed)
}

// In `side size=small`, the trials have to be alike in their side, and small is the wanted size.
data Selection { alike: List<Text> = [], wanted: Values = Map() }

fn read_selection(statement: Statement, words: [Text], factors: [Factor]) -> Selection {
  refuse_repeats(statement, words.map(word => copy word.cut('=').0))

  var selection = Selection {}
  for word in words {
    (name, written) = word.cut('=')
    factor = factors.first_where(it => it.name == name)
      else fail statement.mistake("`{name}` isn't one of the factors here")
    if written is some(value) {
      selection.wanted[name] = value_of(statement, factor, value)
    } else {
      selection.alike.push(name)
    }
  }

  selection
}

// Reads one or more words such as `size=small`.
fn read_values(statement: Statement, words: [Text], factors: [Factor], form: Str) -> Values {
  selection = read_selection(statement, words, factors)
  if words.is_empty() or not selection.alike.is_empty() { fail statement.expected(form) }
  selection.wanted
}

fn value_of(statement: Statement, factor: Factor, written: Str) -> Text {
  var value: Text = written
  if factor.name == stimulus_factor and level.read(written) is some(constant) {
    value = level.text(constant)
  }

  if not factor.options.any(option => option.value == value) {
    fail statement.mistake("`{written}` isn't a value of `{factor.name}`")
  }

  value
}
