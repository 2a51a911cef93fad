// Reads `observer NAME { … }`.
part of language

fn Declared.observer(self, statement: Statement) -> Observer {
  body = statement.inside(["threshold", "spread", "guess", "lapse", "spoil"])
  threshold = @read_varying(statement, body, "threshold")
  spread = @read_varying(statement, body, "spread")
  if spread.usual <= 0 or spread.exceptions.any(it => it.amount <= 0) {
    fail statement.mistake("an observer's spread has to be more than 0")
  }

  guess = percent_or_zero(body.required("guess"))
  lapse = percent_or_zero(body.optional("lapse"))
  spoil = percent_or_zero(body.optional("spoil"))
  if guess + lapse >= 100 {
    fail statement.mistake("guess and lapse have to add up to less than 100%")
  }

  if spoil >= 100 {
    fail statement.mistake("an observer who spoils every trial would never finish")
  }

  Observer { threshold, spread, guess, lapse, spoil }
}

// Reads one line such as `threshold 0.2`, and any such as `threshold 0.3 when size=small`.
fn Declared.read_varying(self, owner: Statement, body: Body, keyword: Str) -> Varying {
  staircases = Factor {
    name: stimulus_factor,
    options: @staircases.keys().map(value => Option { value }),
  }

  factors = @factors.values() + [staircases]
  form = "{keyword} 0.2` or `{keyword} 0.3 when size=small"

  var usual: Level? = none, exceptions = List<Exception>()
  for statement in body.all(keyword) {
    match statement.arguments {
      [amount] => {
        if usual is not none {
          fail statement.mistake("only one `{keyword}` can go without `when`")
        }

        usual = statement.level(amount)
      }
      [amount, "when", ..] => {
        when = read_values(statement, statement.arguments[2..], factors, form)
        exceptions.push(Exception { when, amount: statement.level(amount) })
      }
      else => fail statement.expected(form)
    }
  }

  Varying {
    usual: usual else fail owner.mistake("this observer needs a `{keyword}` line without `when`"),
    exceptions,
  }
}

fn percent_or_zero(line: Statement?) -> Percent {
  statement = line else return 0
  statement.percent(statement.argument("{statement.keyword} 5%"))
}
