import big { Nat }
import ./exact { Exact }
import ./phrase { Phrase }
import ./ratio { Ratio }
import ./refusal { Refusal }

pub data Syringe { liters_per_mark: Ratio, marks_when_full: Nat }
  where not liters_per_mark.is_zero() and not marks_when_full.is_zero()

// Reads a syringe, such as "10 mL marked every 0.2 mL".
pub fn Syringe.read(edit phrase: Phrase) -> Syringe {
  // The marks of a full syringe come to just the capacity that she wrote.
  claim if succeeds {
    Phrase.volume.calls.filter_map(call => call.result) is [capacity, mark]
      and result.liters_per_mark == mark
      and Exact.whole(result.marks_when_full.value()).times(mark.exact()).equals(capacity.exact())
  }

  (capacity, mark) = phrase.marked_volume()
  if capacity.is_zero() or mark.is_zero() or not capacity.over(mark).is_whole() {
    fail Refusal("a full syringe has to be a whole number of marks, and at least one")
  }

  Syringe { liters_per_mark: mark, marks_when_full: capacity.over(mark).floor() }
}
