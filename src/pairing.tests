import random

const four: List<Text> = ["a", "b", "c", "d"]

fn pairs(written: Str) -> List<Pair> {
  written.words().list().map(word => (Text(word[..1]), Text(word[1..])))
}

// Returns every pair that comes next in a hundred lots.
fn next(dealt: Str, own_piece: Text? = none, dealt_to_judge: Str = "") -> Text? {
  judge = Judge { own_piece, dealt: pairs(dealt_to_judge) }
  var rng = random.new(1), drawn = List<Text>()
  for _ in 0..100 {
    (a, b) = try choose(four, pairs(dealt), judge, edit rng)
    if not drawn.has(a + b) { drawn.push(a + b) }
  }

  drawn.sorted().join(" ")
}

test "the least seen pieces go first, unless one is the student's own" {
  expect next("ab") == "cd"
  expect next("ab ab ac") == "cd"
  expect next("ab ab ac", own_piece: "d") == "bc"
}

test "a student gets no pair twice, and then runs out" {
  expect next("bc bd cd cd cd", own_piece: "a", dealt_to_judge: "bc bd") == "cd"
  expect next("bc bd cd", own_piece: "a", dealt_to_judge: "bc bd cd") is none
  var rng = random.new(1)
  expect choose(four[..each(0, 1, 2)], [], Judge { own_piece: "a", dealt: [] }, edit rng) is none
}

test "of pieces that are seen equally, unread ones go first, and then those that haven't met" {
  expect next("ab cd", dealt_to_judge: "ab") == "cd"
  expect next("ab cd") == "ac ad bc bd"
}

test "the pairs that are left leave out the student's own piece, and those that they've had" {
  expect count_left([], Judge { own_piece: none, dealt: [] }) == 0
  expect count_left(four, Judge { own_piece: none, dealt: [] }) == 6
  expect count_left(four, Judge { own_piece: "a", dealt: pairs("bc bz") }) == 2
}

type ClassSize = Int where 5 <= it <= 30

// Every student writes, and judges five pairs. They take their turns in any order.
test "a whole class sees each piece about equally" (size: ClassSize, seed: u32) {
  pieces = List.filled_by(size, i => "{i}")
  var rng = random.new(seed), dealt = List<Pair>()
  var judges = pieces.map(id => Judge { own_piece: copy id, dealt: [] })
  var turns = List.filled_by(5 * size, i => i % size)
  rng.shuffle(edit turns)
  for turn in turns {
    pair = choose(pieces, dealt, judges[turn], edit rng) else panic("four rivals make six pairs")
    dealt.push(pair)
    judges[turn].dealt.push(pair)
  }

  // The last few judges can't make up for their own pieces, so it isn't always exactly 10.
  for piece in pieces { expect 8 <= times_seen(dealt, piece) <= 12 }
}
