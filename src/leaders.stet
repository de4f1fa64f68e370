// Keeps the best of the pairings that a scorer offers it.
import ./batches { Batch }
import ./orders { Orders }
import ./truth { Truth, clash }

// A pairing as a scorer finds it, before its order is known. `first` and `second` are positions in
// their batches.
pub data BasePairing { base_score: Int, first: u32, second: u32 }

// A pairing with its full score.
pub data Pairing { score: Int, first: u32, second: u32 }

inline fn BasePairing.with_penalty(self, penalty: Int) -> Pairing {
  Pairing { score: @base_score + penalty, first: @first, second: @second }
}

// Which pairings to keep: the best `count` different weeks that score at most `limit`.
pub data Wanted { count: Int, limit: Int } where count >= 1

// Takes the pairings that a scorer finds.
pub trait Collector {
  // The highest score that's still wanted.
  limit(self) -> Int
  offer(edit self, pairing: BasePairing)
  spec offered(self) -> [BasePairing]

  // Nothing else about it has changed since it `was`.
  spec continues(self, was: Self) -> Bool
}

pub spec fn are_in_order(pairings: [Pairing]) -> Bool {
  every j, later in pairings {
    every i in 0..j { pairings[i].score <= later.score }
  }
}

// A tie goes to the pairing that the plain search comes to first. That takes the second halves in
// blocks of this size, and pairs each first half with a whole block. Any size would do, but another
// would change which weeks are printed, and `tie_block_size` in plain_search.tests has to match.
const tie_block_size = 32

fn Pairing.tie_break(self) -> (u32, u32, u32) { (@second / tie_block_size, @first, @second) }

// The two batches that a round pairs.
type Halves { firsts: read Batch, seconds: read Batch }

fn Halves.has_dinner(self, pairing: Pairing, dinner: u32) -> Bool {
  @firsts.has(pairing.first, dinner) or @seconds.has(pairing.second, dinner)
}

fn Halves.is_same_week(self, a: Pairing, b: Pairing) -> Bool {
  @firsts.all(a.first, dinner => @has_dinner(b, dinner))
    and @seconds.all(a.second, dinner => @has_dinner(b, dinner))
}

fn Halves.repeats_a_dinner(self, pairing: Pairing) -> Bool {
  claim result == clash(@firsts, pairing.first, @seconds, pairing.second)

  not @seconds.all(pairing.second, dinner => not @firsts.has(pairing.first, dinner))
}

// The best pairings so far, best first.
pub type Leaders {
  halves: Halves,
  wanted: Wanted,
  pub readonly best: List<Pairing>,
  first_limit: ProofOnly<Int>,
  log: ProofOnly<List<Pairing>>,  // all that have been offered
}
  claim @wanted.limit == @first_limit or @wanted.limit < @first_limit and not @best.is_empty()
  claim are_in_order(@best) and every pairing in @best {
    pairing.score <= @wanted.limit
      and @log.has(pairing)
      and not clash(@halves.firsts, pairing.first, @halves.seconds, pairing.second)
  }

  // The best that was offered is never lost.
  claim every pairing in @log {
    pairing.score > @first_limit
      or clash(@halves.firsts, pairing.first, @halves.seconds, pairing.second)
      or not @best.is_empty() and @best[0].score <= pairing.score
  }

pub fn Leaders.new(firsts: Batch, seconds: Batch, wanted: Wanted) -> Leaders {
  Leaders {
    halves: Halves { firsts, seconds },
    wanted,
    best: [],
    first_limit: proof_only(wanted.limit),
    log: proof_only([]),
  }
}

// If a kitchen has many ties, most pairings are turned away by this.
fn Leaders.is_too_late(self, pairing: Pairing) -> Bool {
  last = @best.get(@wanted.count - 1) else return false
  last.score == pairing.score and last.tie_break() < pairing.tie_break()
}

fn Leaders.wants(self, pairing: Pairing) -> Bool {
  pairing.score <= @wanted.limit
    and not @is_too_late(pairing)
    and not @halves.repeats_a_dinner(pairing)
}

// Adds a pairing to those that are in order, unless its week comes earlier among them.
fn Halves.insert(self, edit best: List<Pairing>, pairing: Pairing) {
  proved require are_in_order(best)
  claim are_in_order(best) and every each in best { each == pairing or (old best).has(each) }
  claim not best.is_empty() and best[0].score <= pairing.score
  claim (old best).is_empty() or best[0].score <= (old best)[0].score

  // The same week always has the same score, so it can only be among the ties.
  var at = 0
  while at < best.size and best[at].score < pairing.score {
    invariant 0 <= at <= best.size and every i in 0..at { best[i].score <= pairing.score }

    at += 1
  }

  while at < best.size
      and best[at].score == pairing.score
      and best[at].tie_break() < pairing.tie_break() {
    if @is_same_week(best[at], pairing) { return }
    at += 1
  }

  var later = at
  while later < best.size and best[later].score == pairing.score {
    if @is_same_week(best[later], pairing) { best.remove(later) } else { later += 1 }
  }

  best.insert(at, pairing)
}

// Pairings can be offered in any order, with the same result.
pub fn Leaders.offer(edit self, pairing: Pairing) {
  claim @log == old @log + [pairing] and @wanted.limit <= old @wanted.limit and @continues(old self)
  claim (old @best).is_empty() or not @best.is_empty() and @best[0].score <= (old @best)[0].score

  is_wanted = @wants(pairing)
  @log = proof_only(@log + [pairing])
  if not is_wanted { return }
  @halves.insert(edit @best, pairing)
  @best.truncate(@wanted.count)
  if @best.size == @wanted.count { @wanted.limit = @best[@best.size - 1].score }
}

pub spec fn Leaders.offered(self) -> [Pairing] { @log }

pub spec fn Leaders.continues(self, was: Leaders) -> Bool {
  @halves == was.halves and @first_limit == was.first_limit
}

// Takes a scorer's pairings, and offers each to the leaders with the penalty of its best order.
// A penalty is never negative, so the order needn't be found for one that's unwanted without it.
pub type Sieve {
  pub readonly leaders: Leaders,
  orders: Orders,
  dinners: List<Size>,  // scratch space
  log: ProofOnly<List<BasePairing>>,
}
  claim if @truth().are_bases(@log) { is_sifted(@truth(), @log, @leaders) }

spec fn Sieve.truth(self) -> Truth {
  Truth {
    kitchen: @orders.kitchen,
    weight: @orders.weight,
    firsts: @leaders.halves.firsts,
    seconds: @leaders.halves.seconds,
  }
}

// The leaders have only been offered exact scores, and they match every pairing of the log's.
spec fn is_sifted(truth: Truth, log: [BasePairing], leaders: Leaders) -> Bool {
  (every each in leaders.log { each.score == truth.best_score(each.first, each.second) })
    and every each in log {
      score = truth.best_score(each.first, each.second)
      score > leaders.first_limit
        or clash(truth.firsts, each.first, truth.seconds, each.second)
        or not leaders.best.is_empty() and leaders.best[0].score <= score
    }
}

pub spec fn Sieve.is_for(self, truth: Truth, limit: Int) -> Bool {
  @truth() == truth and @leaders.first_limit == limit
}

pub fn Sieve.new(take orders: Orders, firsts: Batch, seconds: Batch, wanted: Wanted) -> Sieve {
  Sieve { leaders: Leaders(firsts, seconds, wanted), orders, dinners: [], log: proof_only([]) }
}

pub Sieve is Collector {
  inline fn limit(self) -> Int { @leaders.wanted.limit }

  fn offer(edit self, pairing: BasePairing) {
    claim @log == old @log + [pairing]
      and @leaders.wanted.limit <= old @leaders.wanted.limit
      and @continues(old self)

    spec truth = @truth()
    spec best =
      orders.best_penalty(truth.kitchen, truth.weight, truth.dinners(pairing.first, pairing.second))
    prove truth.best_score(pairing.first, pairing.second)
      == truth.base_score(pairing.first, pairing.second) + best
    @log = proof_only(@log + [pairing])
    at_best = pairing.with_penalty(0)
    if not @orders.matter { return @leaders.offer(at_best) }
    if not @leaders.wants(at_best) { return }
    @dinners.clear()
    @leaders.halves.firsts.add_dinners(pairing.first, edit @dinners)
    @leaders.halves.seconds.add_dinners(pairing.second, edit @dinners)
    prove @dinners == truth.dinners(pairing.first, pairing.second)
    order = @orders.best(@dinners, @leaders.wanted.limit - pairing.base_score) else return
    @leaders.offer(pairing.with_penalty(order.penalty))
  }

  spec fn offered(self) -> [BasePairing] { @log }

  spec fn continues(self, was: Sieve) -> Bool {
    @truth() == was.truth() and @leaders.first_limit == was.leaders.first_limit
  }
}

// So what's kept is exact, and matches any pairing that was offered or passed over.
pub proof fn Sieve.is_right(self, truth: Truth, limit: Int) {
  require @is_for(truth, limit), truth.are_bases(@log)
  claim truth.are_exact(@leaders.best, limit) and are_in_order(@leaders.best)
  claim every first: u32 {
    every second: u32 {
      if truth.has_pairing(self, first, second) {
        truth.is_matched(@leaders.best, limit, first, second)
      }
    }
  }
}
