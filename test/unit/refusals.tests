// How tests catch a refusal, where `expect … fails` doesn't say enough.

import mobius { Refusal }

// Returns none if the definition is accepted.
pub fn refusal_of<T>(define: fn() -> T fails Refusal) -> Refusal? {
  _ = define() catch refusal { return refusal }
  none
}

pub fn refusal_text<T>(define: fn() -> T fails Refusal) -> Text {
  if refusal_of(() => define()) is some(refusal) { "{refusal}" } else { "nothing" }
}
