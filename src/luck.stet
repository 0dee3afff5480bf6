import random
import server/backend { Tx }

// An id's digits from here on can't be guessed.
const first_secret_digit = 17

// A transaction can't ask the machine for random numbers, so this seeds a generator from a new id,
// which nobody is shown.
pub fn generator(edit tx: Tx) -> random.Rng {
  id = tx.new_id()
  random.new(id[first_secret_digit..].parse_digits(16) else panic("an id is 32 hex digits"))
}
