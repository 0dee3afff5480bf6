import random

const four: List<Text> = ["a", "b", "c", "d"]

fn pairs(written: Str) -> List<Pair> {
  written.words().list().map(word => (Text(word[..1]), Text(word[1..])))
}

fn next(dealt: Str, own_piece: Text? = none, dealt_to_judge: Str = "") -> Text? {
  (a, b) = try choose(four, pairs(dealt), Judge { own_piece, dealt: pairs(dealt_to_judge) })
  a + b
}

test "the least seen pieces go first, unless one is the student's own" {
  expect next("ab") == "cd"
  expect next("ab ab ac") == "cd"
  expect next("ab ab ac", own_piece: "d") == "bc"
}

test "a student gets no pair twice, and then runs out" {
  expect next("bc bd cd cd cd", own_piece: "a", dealt_to_judge: "bc bd") == "cd"
  expect next("bc bd cd", own_piece: "a", dealt_to_judge: "bc bd cd") is none
  expect choose(four[..each(0, 1, 2)], [], Judge { own_piece: "a", dealt: [] }) is none
}

test "of pieces that are seen equally, unread ones go first, and then those that haven't met" {
  expect next("ab cd", dealt_to_judge: "ab") == "cd"
  expect next("ab cd") == "ac"
}

test "the pairs that are left leave out the student's own piece, and those that they've had" {
  expect count_left([], Judge { own_piece: none, dealt: [] }) == 0
  expect count_left(four, Judge { own_piece: none, dealt: [] }) == 6
  expect count_left(four, Judge { own_piece: "a", dealt: pairs("bc bz") }) == 2
}

type ClassSize = Int where 5 <= it <= 30

// Every student writes, and judges five pairs. They take their turns in any order.
test "a whole class sees each piece about equally" (size: ClassSize, seed: u32) {
  var pieces = List.filled_by(size, i => "{i}"), rng = random.new(seed), dealt = List<Pair>()
  var judges = pieces.map(id => Judge { own_piece: copy id, dealt: [] })
  var turns = List.filled_by(5 * size, i => i % size)
  rng.shuffle(edit turns)
  for turn in turns {
    rng.shuffle(edit pieces)
    pair = choose(pieces, dealt, judges[turn]) else panic("four rivals make six pairs")
    dealt.push(pair)
    judges[turn].dealt.push(pair)
  }

  // The last few judges can't make up for their own pieces, so it isn't always exactly 10.
  for piece in pieces { expect 8 <= times_seen(dealt, piece) <= 12 }
}
