// Proves that `count_left`'s formula counts the pairs that a student may judge. None of this runs.
part of pairing

spec fn undealt(pieces: [Text], dealt: [Pair]) -> Int {
  pieces.sum(a => pieces.count(b => a < b and not dealt.has((a, b))))
}

spec fn is_among(pieces: [Text], pair: Pair) -> Bool {
  pair.0 < pair.1 and pieces.has(pair.0) and pieces.has(pair.1)
}

proof fn own_piece_adds_no_pairs(pieces: [Text], rivals: [Text], judge: Judge) {
  require identical(rivals, pieces.filter(piece => judge.own_piece != piece))
  claim pairs_left(pieces, judge) == undealt(rivals, judge.dealt)

  prove every a in pieces {
    pieces.count(b => may_judge(judge, a, b))
      == if judge.own_piece != a {
        rivals.count(b => a < b and not judge.dealt.has((a, b)))
      } else {
        0
      }
  }
}

spec fn all_pairs(pieces: [Text]) -> Int { pieces.sum(a => pieces.count(b => a < b)) }

// The last piece makes one pair with each of the others.
proof fn each_two_make_a_pair(pieces: [Text]) {
  require pieces.all_distinct(it => it)
  claim 2 * all_pairs(pieces) == pieces.size * (pieces.size - 1)

  if pieces.last() is some(last) {
    rest = pieces[..pieces.size - 1]
    each_two_make_a_pair(rest)
    prove every a in pieces {
      pieces.count(b => a < b) == rest.count(b => a < b) + Int(a < last)
    }

    // Each of the others sorts either before it or after it.
    prove rest.count(a => a < last) + rest.count(b => last < b) == rest.size
  }
}

proof fn each_dealt_pair_takes_one(pieces: [Text], dealt: [Pair]) {
  require pieces.all_distinct(it => it) and dealt.all_distinct(it => it)
  claim undealt(pieces, dealt)
    == pieces.size * (pieces.size - 1) / 2 - dealt.count(pair => is_among(pieces, pair))

  if dealt.last() is some(last) {
    earlier = dealt[..dealt.size - 1]
    each_dealt_pair_takes_one(pieces, earlier)
    one_more_dealt(pieces, earlier, dealt, last)
  } else {
    each_two_make_a_pair(pieces)
    prove every a in pieces {
      pieces.count(b => a < b and not dealt.has((a, b))) == pieces.count(b => a < b)
    }
  }
}

proof fn one_more_dealt(pieces: [Text], earlier: [Pair], dealt: [Pair], last: Pair) {
  require pieces.all_distinct(it => it) and not earlier.has(last)
  require every a: Text, b: Text { dealt.has((a, b)) == (earlier.has((a, b)) or (a, b) == last) }
  claim undealt(pieces, earlier) == undealt(pieces, dealt) + Int(is_among(pieces, last))

  fits = last.0 < last.1 and pieces.has(last.1)
  prove every a in pieces {
    pieces.count(b => a < b and not earlier.has((a, b)))
      == pieces.count(b => a < b and not dealt.has((a, b))) + Int(fits and a == last.0)
  }
}
