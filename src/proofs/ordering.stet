// Why a key's ranking puts any sums in just one order.
part of tally

proof fn one_wins_a_tie(a: [Int], b: [Int], same: Int) {
  require a.size == b.size, 0 <= same <= a.size, every i in 0..same { a[i] == b[i] }
  decreases a.size - same
  claim wins_tie(a, b) or wins_tie(b, a) or a == b

  if same < a.size and a[same] == b[same] { one_wins_a_tie(a, b, same + 1) }
}

proof fn just_one_ranks_first(a: [Int], b: [Int], order: Order) {
  claim ranks_before(a, b, order) == (a != b and not ranks_before(b, a, order))

  if a.size == b.size { one_wins_a_tie(a, b, 0) }
}

proof fn ranking_is_transitive(a: [Int], b: [Int], c: [Int], order: Order) {
  claim if ranks_before(a, b, order) and ranks_before(b, c, order) { ranks_before(a, c, order) }
}

proof fn ranking_is_an_order(order: Order) {
  claim every a: Sum {
    every b: Sum {
      ranks_before(a.values(), b.values(), order)
        == (a.values() != b.values() and not ranks_before(b.values(), a.values(), order))
    }
  } by {
    just_one_ranks_first(a.values(), b.values(), order)
  }

  claim every a: Sum {
    every b: Sum {
      every c: Sum {
        if ranks_before(a.values(), c.values(), order) {
          ranks_before(a.values(), b.values(), order) or ranks_before(b.values(), c.values(), order)
        }
      }
    }
  } by {
    just_one_ranks_first(a.values(), b.values(), order)
    ranking_is_transitive(b.values(), a.values(), c.values(), order)
  }
}
