// A judge sees a pair as pieces A and B. A reason may call a piece by its letter, so the feedback
// and the teacher's screens use these too.
import ../../src/judging { Side }

pub table letter_of(side: Side) -> Str {
  :left  => "A"
  :right => "B"
}

pub fn letter_facing(side: Side) -> Str {
  letter_of(if side is :left { :right } else { :left })
}
