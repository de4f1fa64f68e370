// Scores every pairing of a round's first and second halves, and keeps the best.
import ./batches { Batch }
import ./jars { Jars }
import ./lanes { Lane }
import ./leaders { BasePairing, Leaders, Pairing, Sieve, Wanted, are_in_order }
import ./orders { Orders }
import ./plans { Plan }
import ./scores
import ./terms { Terms, jars_fit, largest_lane, menus_fit }
import ./truth { Truth }
import ./vector_scores { block_size }

// How many second halves the plain scorer takes at a time. It has no effect on ties.
const plain_block_size = 32

// The blocks' leaders have exact scores, and every pairing is matched by one of them.
spec fn are_leaders(truth: Truth, limit: Int, blocks: [List<Pairing>]) -> Bool {
  (every found in blocks { truth.are_exact(found, limit) })
    and every first in 0..truth.firsts.core_of.size {
      every second in 0..truth.seconds.core_of.size {
        blocks.any(found => truth.is_matched(found, limit, first, second))
      }
    }
}

fn vector_block<T: Lane>(
  orders: Orders,
  terms: Terms<T>,
  plan: Plan<T>,
  firsts: Batch,
  seconds: Batch,
  menus: [u32],
  wanted: Wanted,
  truth: ProofOnly<Truth>,
) -> List<Pairing> {
  proved require terms.is_valid() and terms.jars.gives_scores_of(truth.kitchen, truth.weight)
  proved require truth.kitchen == orders.kitchen and truth.weight == orders.weight
  proved require truth.firsts == firsts
    and truth.seconds == seconds
    and plan.is_right(terms, seconds)
  proved require every second in 0..seconds.size() { plan.has_menu(second) }
  claim truth.are_exact(result, wanted.limit)
  claim every first in menus {
    every second in 0..seconds.size() { truth.is_matched(result, wanted.limit, first, second) }
  }

  var sieve = Sieve(orders, firsts, seconds, wanted)
  vector_scores.score_block(terms, plan, firsts, menus, edit sieve, truth)
  proof sieve.is_right(truth, wanted.limit)

  sieve.leaders.best
}

fn vector_leaders<T: Lane>(
  orders: Orders,
  terms: Terms<T>,
  firsts: Batch,
  seconds: Batch,
  wanted: Wanted,
  truth: ProofOnly<Truth>,
) -> List<List<Pairing>> {
  proved require terms.is_valid() and menus_fit(terms.jars, seconds, T.largest)
  proved require terms.jars.gives_scores_of(truth.kitchen, truth.weight)
  proved require truth.kitchen == orders.kitchen and truth.weight == orders.weight
  proved require truth.firsts == firsts and truth.seconds == seconds
  claim are_leaders(truth, wanted.limit, result)

  plan = Plan<T>.new(terms, seconds)
  menus = firsts.by_core()
  var blocks = List.filled(menus.size.ceil_div(block_size), List<Pairing>())
  blocks.parallel_each((block, edit found) => {
    invariant every b in 0..block { truth.are_exact(blocks[b], wanted.limit) }
    invariant every at in 0..min(block * block_size, menus.size) {
      every second in 0..seconds.size() {
        truth.is_matched(blocks[at / block_size], wanted.limit, menus[at], second)
      }
    }

    found = vector_block(
      orders,
      terms,
      plan,
      firsts,
      seconds,
      menus[block * block_size..].first_items(block_size),
      wanted,
      truth,
    )
  })

  blocks
}

// Pairs all the first halves with the second halves from `start` to `end`.
fn plain_block(
  orders: Orders,
  firsts: Batch,
  seconds: Batch,
  start: Size,
  end: Size,
  wanted: Wanted,
) -> List<Pairing> {
  spec truth = Truth { kitchen: orders.kitchen, weight: orders.weight, firsts, seconds }
  require start < end <= u32.max_value() and firsts.size() <= u32.max_value()
  claim truth.are_exact(result, wanted.limit)
  claim every first in 0..firsts.size() {
    every second in start..end { truth.is_matched(result, wanted.limit, first, second) }
  }

  first_menus = List.filled_by(firsts.size(), first => firsts.dinners(first))
  menus = List.filled_by(end - start, i => seconds.dinners(start + i))
  var sieve = Sieve(orders, firsts, seconds, wanted)
  for at, base_score in scores.pair_scores(orders.kitchen, orders.weight, first_menus, menus) {
    invariant every first in 0..firsts.size() {
      every second in start..end {
        first * menus.size + second - start >= at
          or truth.has_pairing(sieve, u32(first), u32(second))
      }
    }

    pairing = BasePairing {
      base_score,
      first: u32(at / menus.size),
      second: u32(start + at % menus.size),
    }

    prove base_score == truth.base_score(pairing.first, pairing.second)

    if base_score <= sieve.limit() { sieve.offer(pairing) }
  }

  proof sieve.is_right(truth, wanted.limit)
  sieve.leaders.best
}

fn plain_leaders(
  orders: Orders,
  firsts: Batch,
  seconds: Batch,
  wanted: Wanted,
) -> List<List<Pairing>> {
  spec truth = Truth { kitchen: orders.kitchen, weight: orders.weight, firsts, seconds }
  claim are_leaders(truth, wanted.limit, result)

  var blocks = List.filled(seconds.size().ceil_div(plain_block_size), List<Pairing>())
  blocks.parallel_each((block, edit found) => {
    invariant every second in 0..min(block * plain_block_size, seconds.size()) {
      every first in 0..firsts.size() {
        truth.is_matched(blocks[second / plain_block_size], wanted.limit, first, second)
      }
    }

    start = block * plain_block_size
    found = plain_block(
      orders,
      firsts,
      seconds,
      start,
      min(start + plain_block_size, seconds.size()),
      wanted,
    )
  })

  blocks
}

// A kitchen's terms, for lanes of one width.
type SizedTerms = narrow(Terms<u16>) | wide(Terms<u32>) | widest(Terms<Int>)

spec fn SizedTerms.are_for(self, jars: Jars?) -> Bool {
  match self {
    :narrow(terms) => terms.is_valid() and jars == terms.jars
    :wide(terms) => terms.is_valid() and jars == terms.jars
    :widest(terms) => terms.is_valid() and jars == terms.jars
  }
}

pub type Scorer {
  pub readonly orders: Orders,
  jars: Jars?,              // none if the kitchen is so costly that it needs the plain scorer
  last_terms: SizedTerms?,  // kept since the next round usually needs lanes of the same width
}
  claim if @jars is some(jars) {
    jars.is_valid() and jars.gives_scores_of(@orders.kitchen, @orders.weight)
  }
  claim if @last_terms is some(terms) { terms.are_for(@jars) }

pub fn Scorer.new(take orders: Orders) -> Scorer {
  Scorer { orders, jars: Jars.new(orders.kitchen, orders.weight), last_terms: none }
}

// Returns terms for the narrowest lanes that hold `largest`. It reuses `last` if that has them.
fn sized_terms(jars: Jars, largest: Int, take last: SizedTerms?) -> SizedTerms {
  proved require jars.is_valid() and jars_fit(jars, largest)
  proved require if last is some(terms) { terms.are_for(jars) }
  claim result.are_for(jars)
  claim if result is :narrow(_) { largest <= u16.max_value() }
  claim if result is :wide(_) { largest <= u32.max_value() }

  if largest <= u16.max_value() {
    :narrow(if take last is some(:narrow(terms)) { terms } else { Terms<u16>.new(jars) })
  } else if largest <= u32.max_value() {
    :wide(if take last is some(:wide(terms)) { terms } else { Terms<u32>.new(jars) })
  } else {
    :widest(if take last is some(:widest(terms)) { terms } else { Terms<Int>.new(jars) })
  }
}

fn Scorer.leaders(edit self, firsts: Batch, seconds: Batch, wanted: Wanted) -> List<List<Pairing>> {
  claim are_leaders(
    Truth { kitchen: @orders.kitchen, weight: @orders.weight, firsts, seconds },
    wanted.limit,
    result,
  )

  jars = @jars else return plain_leaders(@orders, firsts, seconds, wanted)
  sized = sized_terms(jars, largest_lane(jars, seconds), @last_terms.take())
  truth: ProofOnly<Truth> =
    proof_only(Truth { kitchen: @orders.kitchen, weight: @orders.weight, firsts, seconds })
  blocks = match sized {
    :narrow(terms) => vector_leaders(@orders, terms, firsts, seconds, wanted, truth)
    :wide(terms) => vector_leaders(@orders, terms, firsts, seconds, wanted, truth)
    :widest(terms) => vector_leaders(@orders, terms, firsts, seconds, wanted, truth)
  }

  @last_terms = sized
  blocks
}

// Returns the wanted pairings that repeat no dinner, best first.
pub fn Scorer.best_pairings(
  edit self,
  firsts: Batch,
  seconds: Batch,
  wanted: Wanted,
) -> List<Pairing> {
  spec truth = Truth { kitchen: old @orders.kitchen, weight: old @orders.weight, firsts, seconds }

  // Whichever scorer and lanes are used, each score is exact.
  claim truth.are_exact(result, wanted.limit) and are_in_order(result)

  // No better pairing is hidden by a score that came out too high, or was never worked out.
  claim every first in 0..firsts.size() {
    every second in 0..seconds.size() { truth.is_matched(result, wanted.limit, first, second) }
  }

  blocks = @leaders(firsts, seconds, wanted)
  var leaders = Leaders(firsts, seconds, wanted)
  spec new = leaders
  for b, block in blocks {
    for at, pairing in block {
      invariant leaders.continues(new) and truth.are_exact(leaders.offered(), wanted.limit)
      invariant every k in 0..b {
        every each in blocks[k] { leaders.offered().has(each) }
      }

      invariant every k in 0..at { leaders.offered().has(block[k]) }

      leaders.offer(pairing)
    }
  }

  prove every block in blocks {
    every each in block { leaders.best.any(pairing => pairing.score <= each.score) }
  }

  leaders.best
}
