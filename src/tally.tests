import ./helpers { sum_of }
import ./model

fn tally_of(sums: [List<Int>], order: Order, max_kept: Size) -> Tally {
  var tally = Tally.new(order, max_kept)
  for sum in sums { tally.add(sum_of(sum)) }
  tally
}

test "a tie goes to the smaller first denominator, and then the smaller second" {
  tally = tally_of([[3, 4, 5, 20], [2, 10, 12, 20], [2, 9, 15, 20]], each(Order.all), 2)
  expect tally.ranked() == [sum_of([2, 9, 15, 20]), sum_of([2, 10, 12, 20])]
}

test "a denominator may be longer than a word" {
  long = Sum { denominators: [whole.of(2).pow(64)] }
  expect sum_of([2, 3]).comes_before(long, :denominator)
  expect long.comes_before(sum_of([2, 3]), :length)
}

// Each byte's bits choose some denominators from 1 to 8, so there are many ties.
test "it counts every sum, and keeps the first" (choices: List<u8>, order: Order, room: u8) {
  sums = choices
    .map(bits => List.filled_by(8, i => i + 1).filter(n => (bits >> (n - 1)) & 1 == 1))
    .filter(sum => not sum.is_empty())
  max_kept = Int(room) % 12
  tally = tally_of(sums, order, max_kept)

  expect tally.ranked() == model.ranked(sums, order).first_items(max_kept).map(sum => sum_of(sum))
  expect tally.total == sums.size
  expect tally.fewest_terms() == sums.map(sum => sum.size).min()
  for length in 0..=9 {
    expect tally.count_of_length(length) == sums.count(sum => sum.size == length)
  }
}
