// The ways to choose one version of each of a case's dates.
import ./days { Day }
import ./versions { RecordedDate, Version }

// Says that `chosen` has one recorded version of each date, in order.
pub spec fn is_combination(chosen: [Day], dates: [RecordedDate]) -> Bool {
  chosen.size == dates.size and every at in 0..dates.size {
    any version in dates[at].versions { version.day == chosen[at] }
  }
}

// Each combination is counted and kept, and may be printed. This many take hundreds of megabytes.
pub const max_count = 100_000

pub spec fn count(dates: [RecordedDate]) -> Int {
  claim result >= 1

  last = dates.last() else return 1
  count(dates[..dates.size - 1]) * last.versions.size
}

pub fn are_too_many(dates: [RecordedDate]) -> Bool {
  claim result == (count(dates) > max_count)

  var so_far = 1
  for at, date in dates {
    // The whole product may not fit in an Int.
    invariant so_far == min(count(dates[..at]), max_count + 1)

    so_far = min(so_far * date.versions.size, max_count + 1)
  }

  so_far > max_count
}

// Lists every way to choose one version of each date. The last date changes fastest.
pub fn list(dates: [RecordedDate]) -> List<List<Day>> {
  claim result.size == count(dates)
  claim every chosen in result { is_combination(chosen, dates) }
  claim every chosen: [Day] {
    if is_combination(chosen, dates) { result.has(chosen) }
  }

  var found: List<List<Day>> = [[]]
  for at, date in dates {
    invariant every chosen in found { is_combination(chosen, dates[..at]) }

    // No combination of the dates so far is missing.
    invariant every chosen: [Day] {
      if is_combination(chosen, dates[..at]) { found.has(chosen) }
    }

    // Any longer combination is one that has been found, followed by a version of this date.
    prove every chosen: [Day] {
      if is_combination(chosen, dates[..at + 1]) {
        is_combination(chosen[..at], dates[..at])
          and found.has(chosen[..at])
          and chosen == chosen[..at] + [chosen[at]]
      }
    }

    found = extended(found, date.versions)
  }

  found
}

// Follows each start with each version.
fn extended(starts: [List<Day>], versions: [Version]) -> List<List<Day>> {
  claim result.size == starts.size * versions.size
  claim every start in starts {
    every version in versions { result.has(start + [version.day]) }
  }

  starts.flat_map(start => versions.map(version => start + [version.day]))
}
