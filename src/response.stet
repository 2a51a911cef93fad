// What came of one trial. A spoiled trial, such as one with a blink, has no usable answer.
pub type Response = correct | wrong | spoiled
