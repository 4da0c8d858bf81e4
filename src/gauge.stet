// The marks on the side of the tank, and the one that she fills it to.
import ./exact { Exact }
import ./phrase { Phrase }
import ./ratio { Ratio }
import ./refusal { Refusal }

const max_marks = 1000

// Marks are counted up from the bottom of the tank, which is 0.
pub type Mark = Int where 0 <= it <= max_marks

pub data Gauge { liters_per_mark: Ratio, fill_mark: Mark }
  where not liters_per_mark.is_zero() and fill_mark > 0

// Reads a fill level and its marks, such as "40 L marked every 1 L".
pub fn Gauge.read(edit phrase: Phrase) -> Gauge {
  // The fill mark is at just the level that she wrote.
  claim if succeeds {
    Phrase.volume.calls.filter_map(call => call.result) is [fill_level, mark]
      and result.liters_per_mark == mark
      and Exact.whole(result.fill_mark).times(mark.exact()).equals(fill_level.exact())
  }

  (fill_level, mark) = phrase.marked_volume()
  fill_mark = count_marks(fill_level, mark) else fail Refusal(
    "the fill level has to be a whole number of marks, from 1 to {max_marks.with_commas()}"
  )

  Gauge { liters_per_mark: mark, fill_mark }
}

fn count_marks(level: Ratio, mark: Ratio) -> Mark? {
  if level.is_zero() or mark.is_zero() or not level.over(mark).is_whole() { return none }
  Mark.of(try level.over(mark).floor().to_u64())
}

// Returns the liters that the tank holds at this mark.
pub fn Gauge.level(self, mark: Mark) -> Ratio {
  claim result.exact() == Exact.whole(mark).times(@liters_per_mark.exact())

  Ratio(u64(mark)).times(@liters_per_mark)
}

pub fn Gauge.fill_level(self) -> Ratio { @level(@fill_mark) }
