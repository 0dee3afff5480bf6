// Chooses the pair that a student judges next. Pieces are known here only by their ids.
part pair_counting

import random

// Two pieces. The lower id is first, so that there's just one way to write each pair.
pub type Pair = (Text, Text)

// `dealt` has the pairs that this student has had already.
pub data Judge { own_piece: Text?, dealt: List<Pair> }

// ## Choosing a pair

// `dealt` has every pair that anyone has been dealt. This takes the pieces that have been seen
// least, then those that the student has read least, and then those that have met least. The lot
// is drawn among whole pairs, since an id shows when its piece was handed in, and mustn't count.
pub fn choose(pieces: [Text], dealt: [Pair], judge: Judge, edit rng: random.Rng) -> Pair? {
  claim if result is some((a, b)) { pieces.has(a) and pieces.has(b) and may_judge(judge, a, b) }

  // It runs out just when `count_left` gets to 0.
  claim (result is none) == (pairs_left(pieces, judge) == 0)

  // If the student may judge any pair, they get one, and no other that they may judge has been seen
  // less.
  claim every a in pieces {
    every b in pieces {
      if may_judge(judge, a, b) {
        result is some(pair)
          and showings(dealt, pair.0) + showings(dealt, pair.1)
            <= showings(dealt, a) + showings(dealt, b)
      }
    }
  }

  // A piece that nobody has seen is never passed over for two that have been.
  claim every piece in pieces {
    if showings(dealt, piece) == 0
        and showings(judge.dealt, piece) == 0
        and judge.own_piece != piece
        and result is some((a, b)) {
      showings(dealt, a) == 0 or showings(dealt, b) == 0
    }
  }

  (first, second) = try rng.choice(best_pairs(pieces, dealt, judge))
  prove pieces.count(b => may_judge(judge, pieces[first], b)) > 0
  (pieces[first], pieces[second])
}

// Returns the pairs that the lot is drawn among, as positions in `pieces`.
fn best_pairs(pieces: [Text], dealt: [Pair], judge: Judge) -> List<(Int, Int)> {
  // Each pair that no other goes before is in the lot exactly once, and no other pair is in it.
  claim every i: Int, j: Int { result.has((i, j)) == is_best(pieces, dealt, judge, i, j) }
  claim result.all_distinct(it => it)
  claim every i: Int, j: Int {
    if is_allowed(pieces, judge, i, j) { not result.is_empty() }
  }

  meetings = count_meetings(dealt)
  seen = pieces.map(piece => times_seen(dealt, piece))
  reread = pieces.map(piece => times_seen(judge.dealt, piece))

  least_seen = all_least(allowed_pairs(pieces, judge), (i, j) => seen[i] + seen[j])
  least_read = all_least(least_seen, (i, j) => reread[i] + reread[j])
  least_met = all_least(least_read, (i, j) => meetings.get((pieces[i], pieces[j])) else 0)

  // The proof needs to be told that no step drops a best pair, and that the last leaves no other.
  prove every i: Int, j: Int {
    if is_best(pieces, dealt, judge, i, j) { least_seen.has((i, j)) }
  }

  prove every i: Int, j: Int {
    if least_read.has((i, j)) { is_allowed(pieces, judge, i, j) }
  }

  prove every i: Int, j: Int {
    if is_best(pieces, dealt, judge, i, j) { least_read.has((i, j)) }
  }

  prove every i: Int, j: Int {
    if least_met.has((i, j)) { is_allowed(pieces, judge, i, j) }
  }

  prove every i: Int, j: Int {
    if least_met.has((i, j)) { is_best(pieces, dealt, judge, i, j) }
  }

  least_met
}

// Returns the pairs that this student may judge, as positions in `pieces`.
fn allowed_pairs(pieces: [Text], judge: Judge) -> List<(Int, Int)> {
  claim every (i, j) in result { is_allowed(pieces, judge, i, j) }
  claim every i: Int, j: Int {
    if is_allowed(pieces, judge, i, j) { result.has((i, j)) }
  }

  claim result.all_distinct(it => it)

  var allowed = List<(Int, Int)>()
  for first, a in pieces {
    // It has every allowed pair that begins with an earlier piece.
    invariant every i: Int, j: Int {
      if i < first and is_allowed(pieces, judge, i, j) { allowed.has((i, j)) }
    }

    invariant allowed.all_distinct(it => it) and every (i, _) in allowed { i < first }

    for second, b in pieces {
      invariant every i: Int, j: Int {
        if (i, j) < (first, second) and is_allowed(pieces, judge, i, j) { allowed.has((i, j)) }
      }

      invariant allowed.all_distinct(it => it) and every pair in allowed { pair < (first, second) }

      has_own_piece = judge.own_piece == a or judge.own_piece == b
      if a < b and not has_own_piece and not judge.dealt.has((a, b)) {
        allowed.push((first, second))
      }
    }
  }

  allowed
}

// Keeps every pair that has the least count.
fn all_least(pairs: [(Int, Int)], count: fn(Int, Int) -> Int) -> List<(Int, Int)> {
  claim every i: Int, j: Int {
    result.has((i, j))
      == (pairs.has((i, j)) and every (k, l) in pairs { count(i, j) <= count(k, l) })
  }

  claim result.is_empty() == pairs.is_empty()
  claim if pairs.all_distinct(it => it) { result.all_distinct(it => it) }

  var kept = List<(Int, Int)>(), least = Int.max_value()
  for done, pair in pairs {
    invariant every i: Int, j: Int {
      kept.has((i, j)) == (pairs[..done].has((i, j)) and count(i, j) == least)
    }

    invariant if pairs.all_distinct(it => it) { kept.all_distinct(it => it) }
    invariant every (i, j) in pairs[..done] { least <= count(i, j) }
    invariant if done == 0 {
      least == Int.max_value()
    } else {
      any (i, j) in pairs[..done] { count(i, j) == least }
    }

    counted = count(pair.0, pair.1)
    if counted < least {
      least = counted
      kept.clear()
    }

    if counted == least { kept.push(pair) }
  }

  kept
}

pub fn times_seen(dealt: [Pair], piece: Str) -> Int {
  dealt.count(pair => pair.0 == piece or pair.1 == piece)
}

fn count_meetings(dealt: [Pair]) -> Map<Pair, Int> {
  claim every pair: Pair { (result.get(pair) else 0) == dealt.count(it => it == pair) }

  var meetings = Map<Pair, Int>()
  for pair in dealt { meetings.get_or_insert(pair, 0) += 1 }

  meetings
}

// ## Counting the pairs that are left

// Returns how many more pairs this student could be dealt. Every allowed screen asks for this after
// every change, so it doesn't list them.
pub fn count_left(pieces: [Text], judge: Judge) -> Int {
  proved require pieces.all_distinct(it => it) and judge.dealt.all_distinct(it => it)
  claim result == pairs_left(pieces, judge)
  claim result >= 0
  claim (result == 0) == every a in pieces {
    every b in pieces { not may_judge(judge, a, b) }
  }

  others = pieces.filter(piece => judge.own_piece != piece)
  spec listed = others
  proof own_piece_adds_no_pairs(pieces, listed, judge)
  proof each_dealt_pair_takes_one(listed, judge.dealt)
  rivals = Set.of(others)
  used = judge.dealt.count(pair => pair.0 < pair.1 and rivals.has(pair.0) and rivals.has(pair.1))
  Int(rivals.size) * (rivals.size - 1) / 2 - used
}

// ## What the claims mean
// None of this runs, and the code above mustn't share it, or one slip would change both.

pub spec fn may_judge(judge: Judge, a: Text, b: Text) -> Bool {
  a < b and judge.own_piece != a and judge.own_piece != b and not judge.dealt.has((a, b))
}

// The same for two positions in `pieces`.
spec fn is_allowed(pieces: [Text], judge: Judge, i: Int, j: Int) -> Bool {
  0 <= i < pieces.size and 0 <= j < pieces.size and may_judge(judge, pieces[i], pieces[j])
}

spec fn pairs_left(pieces: [Text], judge: Judge) -> Int {
  pieces.sum(a => pieces.count(b => may_judge(judge, a, b)))
}

pub spec fn showings(dealt: [Pair], piece: Str) -> Int {
  dealt.count(pair => pair.0 == piece or pair.1 == piece)
}

// Of two pairs, the one with the lower rank goes first.
spec fn rank(dealt: [Pair], judge: Judge, a: Text, b: Text) -> (Int, Int, Int) {
  (
    showings(dealt, a) + showings(dealt, b),
    showings(judge.dealt, a) + showings(judge.dealt, b),
    dealt.count(pair => pair == (a, b)),
  )
}

spec fn is_best(pieces: [Text], dealt: [Pair], judge: Judge, i: Int, j: Int) -> Bool {
  is_allowed(pieces, judge, i, j) and every k: Int, l: Int {
    if is_allowed(pieces, judge, k, l) {
      rank(dealt, judge, pieces[i], pieces[j]) <= rank(dealt, judge, pieces[k], pieces[l])
    }
  }
}
