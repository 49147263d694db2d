// Why a key's ranking puts any sums in just one order.
part of tally

proof fn just_one_ranks_first(a: [Int], b: [Int], order: Order) {
  claim ranks_before(a, b, order) == (a != b and not ranks_before(b, a, order))
}

proof fn ranking_is_an_order(order: Order) {
  claim every a: Sum {
    every b: Sum {
      ranks_before(a.values(), b.values(), order)
        == (a.values() != b.values() and not ranks_before(b.values(), a.values(), order))
    }
  } by {
    just_one_ranks_first(a.values(), b.values(), order)
  }

  claim every a: Sum {
    every b: Sum {
      every c: Sum {
        if ranks_before(a.values(), c.values(), order) {
          ranks_before(a.values(), b.values(), order) or ranks_before(b.values(), c.values(), order)
        }
      }
    }
  }
}
