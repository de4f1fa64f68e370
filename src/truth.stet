// Defines what a round's pairings really score, and what a scorer has to offer and to keep. All the
// scorers' claims rest on these definitions, and none of them runs.
import ./batches { Batch }
import ./jars { as_menu }
import ./kitchen { Kitchen }
import ./leaders { BasePairing, Collector, Pairing }
import ./orders
import ./scores { base_score }

// All that decides a round's scores.
pub spec data Truth { kitchen: Kitchen, weight: Int, firsts: Batch, seconds: Batch }

pub spec fn Truth.base_score(self, first: Int, second: Int) -> Int {
  opaque
  base_score(
    @kitchen,
    @weight,
    as_menu(@firsts.exact_dinners(first) + @seconds.exact_dinners(second)),
  )
}

// What the pairing's dinners score in their best order.
pub spec fn Truth.best_score(self, first: Int, second: Int) -> Int {
  opaque

  claim result >= @base_score(first, second)

  @base_score(first, second) + orders.best_penalty(@kitchen, @weight, @dinners(first, second))
}

pub spec fn Truth.dinners(self, first: Int, second: Int) -> [Size] {
  as_menu(@firsts.exact_dinners(first) + @seconds.exact_dinners(second))
}

// Each of these has its exact base score.
pub spec fn Truth.are_bases(self, log: [BasePairing]) -> Bool {
  every pairing in log {
    pairing.base_score == @base_score(pairing.first, pairing.second)
  }
}

// The collector has only been offered exact base scores since it `was`, and its limit hasn't risen.
pub spec fn Truth.goes_on<C: Collector>(self, was: C, now: C) -> Bool {
  now.continues(was)
    and now.limit() <= was.limit()
    and was.offered().is_prefix_of(now.offered())
    and every at in was.offered().size..now.offered().size {
      pairing = now.offered()[at]
      pairing.base_score == @base_score(pairing.first, pairing.second)
    }
}

// The pairing has been offered, unless its base score is over the limit.
pub spec fn Truth.has_pairing<C: Collector>(self, collector: C, first: u32, second: u32) -> Bool {
  @base_score(first, second) > collector.limit()
    or collector.offered().any(pairing => pairing.first == first and pairing.second == second)
}

pub spec fn Truth.has_offered<C: Collector>(
  self,
  collector: C,
  firsts: [u32],
  second: u32,
) -> Bool {
  every first in firsts { @has_pairing(collector, first, second) }
}

// The two menus have a dinner in common.
pub spec fn clash(firsts: Batch, first: Int, seconds: Batch, second: Int) -> Bool {
  opaque
  seconds.exact_dinners(second).any(dinner => firsts.exact_dinners(first).has(dinner))
}

// Each of these has the exact score of its best order, which is within the limit, and repeats no
// dinner.
pub spec fn Truth.are_exact(self, found: [Pairing], limit: Int) -> Bool {
  every pairing in found {
    pairing.score == @best_score(pairing.first, pairing.second) <= limit
      and not clash(@firsts, pairing.first, @seconds, pairing.second)
  }
}

// One that was found is as good as this pairing, unless this is over the limit or repeats a dinner.
pub spec fn Truth.is_matched(self, found: [Pairing], limit: Int, first: Int, second: Int) -> Bool {
  @best_score(first, second) > limit
    or clash(@firsts, first, @seconds, second)
    or found.any(pairing => pairing.score <= @best_score(first, second))
}
