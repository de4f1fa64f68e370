// Scores every pairing of a round's first and second halves, and keeps the best.
import hint
import parallel
import ./batches { Batch }
import ./jars { Jars }
import ./kitchen { Kitchen }
import ./lanes { Lane }
import ./plans { Plan }
import ./scores { WasteWeight }
import ./terms { Terms, largest_lane }
import ./vector_scores { block_size }

// `first` and `second` are positions in their batches.
pub data Pairing { score: Int, first: u32, second: u32 }

// Which pairings to keep: the best `count` different weeks that score at most `limit`.
pub data Wanted { count: Int, limit: Int }

// Orders pairings that have the same score. Any order would do, but another would change which
// weeks are printed.
fn Pairing.tie_break(self) -> (u32, u32, u32) { (@second / 32, @first, @second) }

// The best pairings so far, best first.
type Leaders { firsts: read Batch, seconds: read Batch, wanted: Wanted, best: List<Pairing> }

fn Leaders.has_dinner(self, pairing: Pairing, dinner: u32) -> Bool {
  @firsts.has(pairing.first, dinner) or @seconds.has(pairing.second, dinner)
}

fn Leaders.is_same_week(self, a: Pairing, b: Pairing) -> Bool {
  @firsts.all(a.first, dinner => @has_dinner(b, dinner))
    and @seconds.all(a.second, dinner => @has_dinner(b, dinner))
}

fn Leaders.repeats_a_dinner(self, pairing: Pairing) -> Bool {
  not @seconds.all(pairing.second, dinner => not @firsts.has(pairing.first, dinner))
}

// If a kitchen has many ties, most pairings are turned away by this.
fn Leaders.is_too_late(self, pairing: Pairing) -> Bool {
  last = @best.get(@wanted.count - 1) else return false
  last.score == pairing.score and last.tie_break() < pairing.tie_break()
}

// Pairings can be offered in any order, with the same result.
fn Leaders.offer(edit self, pairing: Pairing) {
  hint.no_inline()
  if pairing.score > @wanted.limit or @is_too_late(pairing) or @repeats_a_dinner(pairing) { return }

  // The same week always has the same score, so it can only be among the ties.
  var at = @best.count(other => other.score < pairing.score)
  while at < @best.size
      and @best[at].score == pairing.score
      and @best[at].tie_break() < pairing.tie_break() {
    if @is_same_week(@best[at], pairing) { return }
    at += 1
  }

  var later = at
  while later < @best.size and @best[later].score == pairing.score {
    if @is_same_week(@best[later], pairing) { @best.remove(later) } else { later += 1 }
  }

  @best.insert(at, pairing)
  @best.truncate(@wanted.count)
  if @best.size == @wanted.count { @wanted.limit = @best[@best.size - 1].score }
}

fn vector_leaders<T: Lane>(
  terms: Terms<T>,
  firsts: Batch,
  seconds: Batch,
  wanted: Wanted,
) -> List<List<Pairing>> {
  plan = Plan<T>.new(terms, seconds)
  menus = firsts.by_core()
  parallel.map(menus.chunks(block_size).list(), block => {
    var leaders = Leaders { firsts, seconds, wanted, best: [] }
    vector_scores.score_block(terms, plan, firsts, block, wanted.limit, (first, second, score) => {
      leaders.offer(Pairing { score, first, second })
      leaders.wanted.limit
    })

    leaders.best
  })
}

fn plain_leaders(
  kitchen: Kitchen,
  weight: WasteWeight,
  firsts: Batch,
  seconds: Batch,
  wanted: Wanted,
) -> List<List<Pairing>> {
  first_menus = List.filled_by(firsts.size(), first => firsts.dinners(first))
  parallel.filled_by(seconds.size().ceil_div(32), block => {
    start = block * 32
    menus = List.filled_by(min(32, seconds.size() - start), i => seconds.dinners(start + i))
    var leaders = Leaders { firsts, seconds, wanted, best: [] }
    for at, score in scores.pair_scores(kitchen, weight, first_menus, menus) {
      if score > leaders.wanted.limit { continue }
      leaders.offer(Pairing {
        score,
        first: u32(at / menus.size),
        second: u32(start + at % menus.size),
      })
    }

    leaders.best
  })
}

// `jars` is none for a kitchen that's so costly that it has to be scored in the plain way. Most
// kitchens only need the narrowest terms, so those are kept from round to round.
pub type Scorer { kitchen: read Kitchen, weight: WasteWeight, jars: (Jars, Terms<u16>)? }

pub fn Scorer.new(kitchen: Kitchen, weight: WasteWeight) -> Scorer {
  jars = Jars.new(kitchen, weight) else return Scorer { kitchen, weight, jars: none }
  narrow = Terms<u16>.new(jars)
  Scorer { kitchen, weight, jars: (jars, narrow) }
}

fn Scorer.leaders(self, firsts: Batch, seconds: Batch, wanted: Wanted) -> List<List<Pairing>> {
  some((jars, narrow)) = @jars else return plain_leaders(@kitchen, @weight, firsts, seconds, wanted)
  largest = largest_lane(jars, seconds)
  if largest <= u16.max_value() {
    vector_leaders(narrow, firsts, seconds, wanted)
  } else if largest <= u32.max_value() {
    vector_leaders(Terms<u32>.new(jars), firsts, seconds, wanted)
  } else {
    vector_leaders(Terms<Int>.new(jars), firsts, seconds, wanted)
  }
}

// Returns the wanted pairings that repeat no dinner, best first.
pub fn Scorer.best_pairings(self, firsts: Batch, seconds: Batch, wanted: Wanted) -> List<Pairing> {
  var leaders = Leaders { firsts, seconds, wanted, best: [] }
  for part in @leaders(firsts, seconds, wanted) {
    for pairing in part { leaders.offer(pairing) }
  }

  leaders.best
}
