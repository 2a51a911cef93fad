import ./conditions { Values }
import ./level { Level }

// What came of one trial. A spoiled trial, such as one with a blink, has no usable answer.
pub type Response = correct | wrong | spoiled

// Whoever is being tested: a script, or a model of an observer.
pub port Subject {
  // Returns none if there are no more responses.
  respond(values: Values, level: Level) -> Response?
}
