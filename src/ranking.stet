// Puts the expansions in order, with each listed once.
import ./expansion { Expansion }

pub table Order | title: Str {
  length        | "length"
  denominator   | "largest denominator"
}

// An expansion, and the names of the methods that gave it.
pub data Entry { expansion: Expansion, sources: List<Text> }

// Each order breaks its ties by the other.
spec fn outranks(a: Expansion, b: Expansion, order: Order) -> Bool {
  (a_largest, b_largest) = (a.largest_denominator().value(), b.largest_denominator().value())
  match order {
    :length => a.length() < b.length() or (a.length() == b.length() and a_largest < b_largest)
    :denominator => a_largest < b_largest or (a_largest == b_largest and a.length() < b.length())
  }
}

pub spec fn is_ranked(entries: [Entry], order: Order) -> Bool {
  every i in 1..entries.size {
    not outranks(entries[i].expansion, entries[i - 1].expansion, order)
  }
}

fn comes_before(a: Expansion, b: Expansion, order: Order) -> Bool {
  claim result == outranks(a, b, order)

  by_length = (a.length() - b.length()).sign()
  by_denominator = a.largest_denominator().compare(b.largest_denominator())
  match order {
    :length => (by_length, by_denominator) < (0, 0)
    :denominator => (by_denominator, by_length) < (0, 0)
  }
}

// Adds an expansion in its place, which is after any that it ties with.
pub fn add(edit entries: List<Entry>, order: Order, take expansion: Expansion, source: Str) {
  claim if is_ranked(old entries, order) { is_ranked(entries, order) }

  if entries.find_where(entry => entry.expansion.terms == expansion.terms) is some(at) {
    entries[at].sources.push(source)
    return
  }

  place = entries.find_where(entry => comes_before(expansion, entry.expansion, order))
  entries.insert(place else entries.size, Entry { expansion, sources: [source] })
}
