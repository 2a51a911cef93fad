const small = Map.of_pairs<Text, Text>([("size", "small")])

const typical = Observer {
  threshold: Varying { usual: 10, exceptions: [Exception { when: small, amount: 20 }] },
  spread: Varying { usual: 2 },
  guess: 50,
  lapse: 2,
  spoil: 10,
}

fn is_near(a: F64, b: F64) -> Bool { (a - b).abs() < 0.0001 }

test "the curve rises from guessing to all but the lapses, and is halfway at the threshold" {
  expect is_near(typical.chance_correct(Map(), -999_999_999_999), 0.5)
  expect is_near(typical.chance_correct(Map(), 10), 0.74)
  expect is_near(typical.chance_correct(Map(), 12), 0.8509)
  expect is_near(typical.chance_correct(Map(), 999_999_999_999), 0.98)
  expect is_near(typical.chance_correct(small, 20), 0.74)
}

test "the last exception that matches wins" {
  twice = Varying {
    usual: 1,
    exceptions: [Exception { when: small, amount: 2 }, Exception { when: small, amount: 3 }],
  }

  expect twice.at(small) == 3 and twice.at(Map()) == 1
}

test "responses come at the declared rates" {
  var counts = Map<Response, Int>()
  with Subject = Simulated { observer: typical, rng: random.new(1) } {
    for _ in 0..10_000 {
      counts.increment(Subject.respond(Map(), 10) else panic("it never tires"))
    }
  }

  expect 900 < counts[:spoiled] < 1100 and 6500 < counts[:correct] < 6820
}

test "the true level for a chance is read back off the curve" {
  large = Map.of_pairs<Text, Text>([("size", "large")])
  expect typical.level_for(small, 0.74) == 20 and typical.level_for(large, 0.74) == 10
  expect typical.level_for(large, 0.86) == 12.197225
  expect typical.level_for(Map(), 0.74) == 10
  expect typical.level_for(small, each(0.3, 0.5, 0.98)) is none
}
