// Groups lengths into rows, for the comparison's summary and a key's count.

// The lengths from `first` to `last` all had this outcome.
pub data Row<T> { first: Int, last: Int, outcome: T }

// The rows have each length from `least` to `most` once, in order.
pub spec fn covers<T>(rows: [Row<T>], least: Int, most: Int) -> Bool {
  (rows.last()?.last else least - 1) == most and every i, row in rows {
    row.first <= row.last and row.first == if i == 0 { least } else { rows[i - 1].last + 1 }
  }
}

// Of the lengths from `least` to `most`, each that's in `alone` gets a row, and so does each run of
// the others. There may be a billion lengths, so a row takes the outcome of its first.
pub fn group<T: Owned>(
  least: Size,
  most: Size,
  alone: [Int],
  outcome: fn(Int) -> T,
) -> List<Row<T>> {
  require least <= most + 1
  claim covers(result, least, most)
  claim every row in result {
    least <= row.first <= row.last <= most
      and identical(row.outcome, outcome(row.first))
      and (row.first == row.last or every length in alone { not row.first <= length <= row.last })
  }

  claim every length in alone {
    if least <= length <= most {
      any row in result { row.first == length }
    }
  }

  var rows = List<Row<T>>(), first: Int = least
  while first <= most {
    last = end_of_row(first, most, alone)
    rows.push(Row { first, last, outcome: outcome(first) })
    first = last + 1
  }

  rows
}

fn end_of_row(first: Int, most: Int, alone: [Int]) -> Int {
  require first <= most
  claim first <= result <= most
  claim result == first or every length in alone { not first <= length <= result }

  var last = most
  for length in alone {
    if length >= first { last = min(last, length - 1) }
  }

  max(first, last)
}
