// Orders pieces by their share of wins.

pub data Score { wins: u32 = 0, losses: u32 = 0 }

pub fn Score.comparisons(self) -> Int { Int(@wins) + @losses }

// The share is rounded only to be shown. Places come from the exact fractions.
pub fn Score.percent(self) -> Int? {
  if @comparisons() == 0 { return none }
  (200 * Int(@wins) + @comparisons()) / (2 * @comparisons())
}

// A score with no comparisons is neither above nor below any other.
fn Score.is_above(self, other: Score) -> Bool {
  i128(@wins) * other.losses > i128(other.wins) * @losses
}

// This is wins / comparisons > wins / comparisons, with both sides multiplied out.
pub spec fn has_greater_share(a: Score, b: Score) -> Bool {
  a.wins * (b.wins + b.losses) > b.wins * (a.wins + a.losses)
}

// Returns a score's place among `all`, or none if it's unranked.
pub fn place(score: Score, all: [Score]) -> Int? {
  claim (result is none) == (score.wins == 0 and score.losses == 0)
  claim if result is some(number) {
    number == 1 + all.count(other => has_greater_share(other, score))
  }

  if score.comparisons() == 0 { return none }
  1 + all.count(other => other.is_above(score))
}

// No piece is placed behind one that did no better, or level with one that did worse.
pub proof fn places_are_fair(all: [Score], a: Score, b: Score) {
  claim if all.has(a) and place(a, all) is some(a_place) and place(b, all) is some(b_place) {
    (a_place < b_place) == has_greater_share(a, b)
  }
}
