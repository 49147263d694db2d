// Searches the expansions of one length, depth first, for the one with the least largest
// denominator. Nothing is skipped unless it can't lead to a better expansion, so a walk that ends
// without one has ruled it out.
import ./budget { Budget }
import ./pairs { Pair, Solver }
import ./primes { Factor }
import ./whole { Whole, one }

// What's left to expand, which is a/b in lowest terms.
pub data Rest { a: Whole, b: Whole }

pub type Walk {
  pub budget: Budget,
  pub readonly best: List<Whole>? = none,  // These are denominators, in no particular order.
  cap: Whole? = none,                      // No denominator may be above this.
  path: List<Whole> = [],
  solver: Solver = Solver.new(),
  known_primes: List<Whole> = [],  // This is scratch space.
}

pub fn Walk.new(budget: Budget) -> Walk { Walk { budget } }

// Looks for `length` terms with no denominator above `cap`. `factors` are those of the target's
// denominator. If the budget runs out, this fails, and `best` is the best that it had found.
pub fn Walk.run(edit self, target: Rest, factors: [Factor], length: Int, cap: Whole?) {
  require length >= 2

  @cap = cap
  @path.clear()
  @descend(target, factors, length)
}

// What it costs to subtract a term and work out the next one's range.
const steps_per_term = 12

fn Walk.descend(edit self, rest: Rest, earlier_factors: [Factor], terms_left: Int) {
  @budget.spend(steps_per_term, rest.b)
  (first, last) = @next_range(rest, terms_left) else return
  factors = @factorize(rest.b, earlier_factors)

  if terms_left == 2 {
    @finish(rest, factors)
    return
  }

  var denominator = copy first
  while not last.is_below(denominator) and @is_within_cap(denominator) {
    @path.push(denominator)
    @descend(rest.minus_unit(denominator), factors, terms_left - 1)
    _ = @path.pop()
    denominator = denominator.add(one)
  }
}

fn Walk.is_within_cap(self, denominator: Whole) -> Bool {
  not (@cap is some(cap) and cap.is_below(denominator))
}

// Returns the range of the least denominator that's still to come, or none if it's empty.
fn Walk.next_range(self, rest: Rest, terms_left: Int) -> (Whole, Whole)? {
  Rest { a, b } = rest
  count = whole.of(terms_left)

  // Its term is less than the whole rest, and more than an equal share of it.
  var first = b.div(a).add(one), last = b.mul(count).sub(one).div(a)
  if @path.last() is some(previous) { first = first.max(previous.add(one)) }

  if @cap is some(cap) {
    // Each term is at least 1/cap, and only one can equal that.
    room = a.mul(cap)
    if not b.mul(count).is_below(room) { return none }
    first = first.max(b.mul(cap).ceil_div(room.sub(b.mul(count.sub(one)))))

    // The product of the denominators is a multiple of b.
    if terms_left <= 3 and cap.pow(terms_left).is_below(b) { return none }
  }

  if last.is_below(first) { none } else { (first, last) }
}

// Each prime of b comes from the rest before it, or from the term that was taken off that.
fn Walk.factorize(edit self, b: Whole, earlier_factors: [Factor]) -> List<Factor> {
  @known_primes.clear()
  for factor in earlier_factors { @known_primes.push(factor.prime) }
  if @path.last() is some(latest) { primes.add_primes(latest, edit @known_primes, edit @budget) }

  var factors = List<Factor>()
  primes.factorize_over(b, edit @known_primes, edit factors, edit @budget)
  factors
}

fn Walk.finish(edit self, rest: Rest, factors: [Factor]) {
  pair = @solver.gentlest_pair(rest.a, rest.b, factors, edit @budget, offered => {
    is_usable(offered, @path, @cap)
  }) else return

  @best = @path + [pair.smaller, pair.larger]
  @cap = pair.larger.sub(one)
}

fn is_usable(pair: Pair, path: [Whole], cap: Whole?) -> Bool {
  not (cap is some(most) and most.is_below(pair.larger))
    and path.all(earlier => earlier.is_below(pair.smaller))
}

// Only a divisor of what the two denominators share can cancel (Knuth, section 4.5.1).
inline fn Rest.minus_unit(self, denominator: Whole) -> Rest {
  shared_part = denominator.gcd(@b.rem(denominator))
  if shared_part == one {
    return Rest { a: @a.mul(denominator).sub(@b), b: @b.mul(denominator) }
  }

  own_part = @b.div(shared_part)
  numerator = @a.mul(denominator.div(shared_part)).sub(own_part)
  canceled = shared_part.gcd(numerator.rem(shared_part))
  Rest { a: numerator.div(canceled), b: own_part.mul(denominator.div(canceled)) }
}
