// Puts the expansions in order, with each listed once.
import big { Nat }
import ./expansion { Expansion }
import ./fraction { Fraction }

pub table Order | title: Str {
  length        | "length"
  denominator   | "largest denominator"
}

// An expansion, and the names of the methods that gave it.
pub data Entry { expansion: Expansion, sources: List<Text> }

// Each order breaks its ties by the other.
spec fn outranks(a: Expansion, b: Expansion, order: Order) -> Bool {
  (a_largest, b_largest) = (a.largest(), b.largest())
  match order {
    :length => a.length() < b.length() or (a.length() == b.length() and a_largest < b_largest)
    :denominator => a_largest < b_largest or (a_largest == b_largest and a.length() < b.length())
  }
}

pub spec fn is_ranked(entries: [Entry], order: Order) -> Bool {
  every i in 1..entries.size {
    not outranks(entries[i].expansion, entries[i - 1].expansion, order)
  }
}

fn comes_before(a: Expansion, b: Expansion, order: Order) -> Bool {
  claim result == outranks(a, b, order)

  by_length = (a.length() - b.length()).sign()
  by_denominator = a.largest_denominator().compare(b.largest_denominator())
  match order {
    :length => (by_length, by_denominator) < (0, 0)
    :denominator => (by_denominator, by_length) < (0, 0)
  }
}

// Whether these denominators are listed under this name.
pub spec fn lists(entries: [Entry], denominators: [Nat], source: Str) -> Bool {
  any entry in entries {
    entry.expansion.denominators == denominators and entry.sources.has(source)
  }
}

pub spec fn has_no_repeats(entries: [Entry]) -> Bool {
  every j in 0..entries.size {
    every i in 0..j {
      entries[i].expansion.denominators != entries[j].expansion.denominators
    }
  }
}

pub spec fn all_expand(entries: [Entry], target: Fraction) -> Bool {
  every entry in entries { entry.expansion.target == target }
}

// Adds an expansion in its place, which is after any that it ties with.
pub fn add(edit entries: List<Entry>, order: Order, take expansion: Expansion, source: Str) {
  claim if is_ranked(old entries, order) { is_ranked(entries, order) }
  claim if has_no_repeats(old entries) { has_no_repeats(entries) }
  claim if all_expand(old entries, expansion.target) { all_expand(entries, expansion.target) }

  // It lists this expansion under this name, and loses or invents no other.
  claim lists(entries, expansion.denominators, source)
  claim every denominators: List<Nat> {
    every name: Text {
      lists(entries, denominators, name)
        == (lists(old entries, denominators, name)
          or (denominators == expansion.denominators and name == source))
    }
  }

  if entries.find_where(entry => entry.expansion.denominators == expansion.denominators)
      is some(at) {
    entries[at].sources.push(source)
    return
  }

  place = entries.find_where(entry => comes_before(expansion, entry.expansion, order))
  entries.insert(place else entries.size, Entry { expansion, sources: [source] })
}
