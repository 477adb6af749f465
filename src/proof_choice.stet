// Chooses which proof a true claim gets: the usual one, or a classroom one.
import ./classroom { Proof, max_lemmas }
import ./divisibility { Divisor }
import ./expansion { is_expansion }
import ./induction { Induction, always_divides }
import ./subject { Subject }

pub type Choice =
  | usual
  | classroom(Proof)
  // The usual proof, in place of a classroom one that was asked for.
  | too_many_lemmas

// Whether any classroom proof is sound, within the limit, and about this claim.
pub spec fn Choice.is_for(self, subject: Subject, divisor: Divisor) -> Bool {
  match self {
    :usual | :too_many_lemmas => true
    :classroom(found) => found.is_sound(subject.range)
      and found.lemma_count() <= max_lemmas
      and found.divisor == divisor
      and is_expansion(found.sum, subject.formula, subject.range.start.value(), 0)
  }
}

pub fn choose(
  subject: Subject,
  divisor: Divisor,
  induction: Induction,
  wants_classroom: Bool,
) -> Choice {
  proved require always_divides(divisor.value(), subject.formula, subject.range, 0)
  proved require induction.is_for(subject.formula, subject.range, 0)
  claim result.is_for(subject, divisor)
  claim if wants_classroom and not induction.sum.is_empty() {
    result is :classroom(_) or classroom.find returned none
  }

  if not wants_classroom or induction.sum.is_empty() { return :usual }
  :classroom(classroom.find(induction.sum, subject.range, divisor) else return :too_many_lemmas)
}
