// Puts the expansions in order, with each listed once.
import ./expansion { Expansion }

pub table Order | title: Str {
  length        | "length"
  denominator   | "largest denominator"
}

// An expansion, and the names of the methods that gave it.
pub data Entry { expansion: Expansion, sources: List<Text> }

// Each order breaks its ties by the other.
fn comes_before(a: Expansion, b: Expansion, order: Order) -> Bool {
  by_length = (a.length() - b.length()).sign()
  by_denominator = a.largest_denominator().compare(b.largest_denominator())
  match order {
    :length => (by_length, by_denominator) < (0, 0)
    :denominator => (by_denominator, by_length) < (0, 0)
  }
}

// Adds an expansion in its place, which is after any that it ties with.
pub fn add(edit entries: List<Entry>, order: Order, take expansion: Expansion, source: Str) {
  if entries.find_where(entry => entry.expansion.terms == expansion.terms) is some(at) {
    entries[at].sources.push(source)
    return
  }

  place = entries.find_where(entry => comes_before(expansion, entry.expansion, order))
  entries.insert(place else entries.size, Entry { expansion, sources: [source] })
}
