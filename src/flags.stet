// Decides which variants to flag.
import ./color { Lab }

// Both are CIEDE2000 differences.
pub data Limits { tolerance: F64, similar: F64 }

pub data Reading { target: Lab, average: Lab }

pub fn Reading.miss(self) -> F64 { @average.difference(@target) }

// `lookalikes` are the indexes of the other variants that are too similar to this one.
pub data Flags { is_off_target: Bool, lookalikes: List<Int> }

// Variants are compared by their measured colors and not their targets, as a shopper sees them.
pub fn judge(readings: [Reading], limits: Limits) -> List<Flags> {
  claim result.size == readings.size

  // A variant goes unflagged just when it's within tolerance, which a NaN isn't.
  claim every i, reading in readings {
    result[i].is_off_target != (reading.average.difference(reading.target) <= limits.tolerance)
  }

  // Two variants name each other just when they're too similar.
  claim every j in 0..readings.size {
    every i in 0..j {
      is_apart = readings[i].average.difference(readings[j].average) >= limits.similar
      result[i].lookalikes.has(j) != is_apart and result[j].lookalikes.has(i) != is_apart
    }
  }

  // None names itself, or a variant that isn't there.
  claim every i, flagged in result {
    every other in flagged.lookalikes { 0 <= other < readings.size and other != i }
  }

  List.filled_by(readings.size, i => Flags {
    is_off_target: not (readings[i].miss() <= limits.tolerance),
    lookalikes: lookalikes_of(i, readings, limits.similar),
  })
}

fn lookalikes_of(index: Int, readings: [Reading], similar: F64) -> List<Int> {
  indexes = List.filled_by(readings.size, other => other)
  indexes.filter(other => other != index and not (gap(readings, index, other) >= similar))
}

// Always taken in list order, so that rounding can't flag just one of a pair.
pub fn gap(readings: [Reading], first: Int, second: Int) -> F64 {
  readings[min(first, second)].average.difference(readings[max(first, second)].average)
}
