// Keeps the best of the pairings that a scorer offers it.
import ./batches { Batch }
import ./jars { as_menu }
import ./kitchen { Kitchen }
import ./scores { exact_score }

// `first` and `second` are positions in their batches.
pub data Pairing { score: Int, first: u32, second: u32 }

// Which pairings to keep: the best `count` different weeks that score at most `limit`.
pub data Wanted { count: Int, limit: Int }

// Takes the pairings that a scorer finds.
pub trait Collector {
  // The highest score that's still wanted.
  limit(self) -> Int
  offer(edit self, pairing: Pairing)
  spec offered(self) -> [Pairing]
}

// What a round's pairings really score.
pub spec data Truth { kitchen: Kitchen, weight: Int, firsts: Batch, seconds: Batch }

pub spec fn Truth.score(self, first: Int, second: Int) -> Int {
  opaque
  exact_score(
    @kitchen,
    @weight,
    as_menu(@firsts.exact_dinners(first) + @seconds.exact_dinners(second)),
  )
}

// The collector has only been offered exact scores since it `was`, and its limit hasn't risen.
pub spec fn Truth.goes_on<C: Collector>(self, was: C, now: C) -> Bool {
  now.limit() <= was.limit()
    and was.offered().is_prefix_of(now.offered())
    and every at in was.offered().size..now.offered().size {
      pairing = now.offered()[at]
      pairing.score == @score(pairing.first, pairing.second)
    }
}

// The pairing has been offered, unless it scores more than the limit.
pub spec fn Truth.has_pairing<C: Collector>(self, collector: C, first: u32, second: u32) -> Bool {
  @score(first, second) > collector.limit()
    or collector.offered().any(pairing => pairing.first == first and pairing.second == second)
}

pub spec fn Truth.has_offered<C: Collector>(
  self,
  collector: C,
  firsts: [u32],
  second: u32,
) -> Bool {
  every first in firsts { @has_pairing(collector, first, second) }
}

// Orders pairings that have the same score. Any order would do, but another would change which
// weeks are printed.
fn Pairing.tie_break(self) -> (u32, u32, u32) { (@second / 32, @first, @second) }

// The best pairings so far, best first.
pub type Leaders {
  pub readonly firsts: read Batch,
  pub readonly seconds: read Batch,
  pub readonly wanted: Wanted,
  pub readonly best: List<Pairing>,
  pub readonly log: ProofOnly<List<Pairing>>,  // all that have been offered
}

pub fn Leaders.new(firsts: Batch, seconds: Batch, wanted: Wanted) -> Leaders {
  Leaders { firsts, seconds, wanted, best: [], log: proof_only([]) }
}

pub Leaders is Collector {
  inline fn limit(self) -> Int { @wanted.limit }

  fn offer(edit self, pairing: Pairing) {
    claim @log == old @log + [pairing] and @wanted.limit <= old @wanted.limit

    @log = proof_only(@log + [pairing])
    @keep(pairing)
  }

  spec fn offered(self) -> [Pairing] { @log }
}

fn Leaders.has_dinner(self, pairing: Pairing, dinner: u32) -> Bool {
  @firsts.has(pairing.first, dinner) or @seconds.has(pairing.second, dinner)
}

fn Leaders.is_same_week(self, a: Pairing, b: Pairing) -> Bool {
  @firsts.all(a.first, dinner => @has_dinner(b, dinner))
    and @seconds.all(a.second, dinner => @has_dinner(b, dinner))
}

fn Leaders.repeats_a_dinner(self, pairing: Pairing) -> Bool {
  not @seconds.all(pairing.second, dinner => not @firsts.has(pairing.first, dinner))
}

// If a kitchen has many ties, most pairings are turned away by this.
fn Leaders.is_too_late(self, pairing: Pairing) -> Bool {
  last = @best.get(@wanted.count - 1) else return false
  last.score == pairing.score and last.tie_break() < pairing.tie_break()
}

// Pairings can be offered in any order, with the same result.
fn Leaders.keep(edit self, pairing: Pairing) {
  claim @wanted.limit <= old @wanted.limit

  if pairing.score > @wanted.limit or @is_too_late(pairing) or @repeats_a_dinner(pairing) { return }

  // The same week always has the same score, so it can only be among the ties.
  var at = @best.count(other => other.score < pairing.score)
  while at < @best.size
      and @best[at].score == pairing.score
      and @best[at].tie_break() < pairing.tie_break() {
    if @is_same_week(@best[at], pairing) { return }
    at += 1
  }

  var later = at
  while later < @best.size and @best[later].score == pairing.score {
    if @is_same_week(@best[later], pairing) { @best.remove(later) } else { later += 1 }
  }

  @best.insert(at, pairing)
  @best.truncate(@wanted.count)
  if @best.size == @wanted.count {
    @wanted.limit = min(@wanted.limit, @best[@best.size - 1].score)
  }
}
