// Scores every pairing of a round's first and second halves, and keeps the best.
import parallel
import ./batches { Batch }
import ./jars { Jars }
import ./kitchen { Kitchen }
import ./lanes { Lane }
import ./plans { Plan }
import ./scores { WasteWeight }
import ./terms { Terms, jars_fit, largest_lane, menus_fit }
import ./vector_scores { block_size }

// `first` and `second` are positions in their batches.
pub data Pairing { score: Int, first: u32, second: u32 }

// Which pairings to keep: the best `count` different weeks that score at most `limit`.
pub data Wanted { count: Int, limit: Int }

// Orders pairings that have the same score. Any order would do, but another would change which
// weeks are printed.
fn Pairing.tie_break(self) -> (u32, u32, u32) { (@second / 32, @first, @second) }

// The best pairings so far, best first.
type Leaders { firsts: read Batch, seconds: read Batch, wanted: Wanted, best: List<Pairing> }

fn Leaders.has_dinner(self, pairing: Pairing, dinner: u32) -> Bool {
  @firsts.has(pairing.first, dinner) or @seconds.has(pairing.second, dinner)
}

fn Leaders.is_same_week(self, a: Pairing, b: Pairing) -> Bool {
  @firsts.all(a.first, dinner => @has_dinner(b, dinner))
    and @seconds.all(a.second, dinner => @has_dinner(b, dinner))
}

fn Leaders.repeats_a_dinner(self, pairing: Pairing) -> Bool {
  not @seconds.all(pairing.second, dinner => not @firsts.has(pairing.first, dinner))
}

// If a kitchen has many ties, most pairings are turned away by this.
fn Leaders.is_too_late(self, pairing: Pairing) -> Bool {
  last = @best.get(@wanted.count - 1) else return false
  last.score == pairing.score and last.tie_break() < pairing.tie_break()
}

// Pairings can be offered in any order, with the same result.
fn Leaders.offer(edit self, pairing: Pairing) {
  if pairing.score > @wanted.limit or @is_too_late(pairing) or @repeats_a_dinner(pairing) { return }

  // The same week always has the same score, so it can only be among the ties.
  var at = @best.count(other => other.score < pairing.score)
  while at < @best.size
      and @best[at].score == pairing.score
      and @best[at].tie_break() < pairing.tie_break() {
    if @is_same_week(@best[at], pairing) { return }
    at += 1
  }

  var later = at
  while later < @best.size and @best[later].score == pairing.score {
    if @is_same_week(@best[later], pairing) { @best.remove(later) } else { later += 1 }
  }

  @best.insert(at, pairing)
  @best.truncate(@wanted.count)
  if @best.size == @wanted.count { @wanted.limit = @best[@best.size - 1].score }
}

fn vector_leaders<T: Lane>(
  terms: Terms<T>,
  firsts: Batch,
  seconds: Batch,
  wanted: Wanted,
) -> List<List<Pairing>> {
  proved require terms.is_valid() and menus_fit(terms.jars, seconds, T.largest)

  plan = Plan<T>.new(terms, seconds)
  menus = firsts.by_core()
  parallel.map(menus.chunks(block_size).list(), block => {
    var leaders = Leaders { firsts, seconds, wanted, best: [] }
    vector_scores.score_block(terms, plan, firsts, block, wanted.limit, (first, second, score) => {
      leaders.offer(Pairing { score, first, second })
      leaders.wanted.limit
    })

    leaders.best
  })
}

fn plain_leaders(
  kitchen: Kitchen,
  weight: WasteWeight,
  firsts: Batch,
  seconds: Batch,
  wanted: Wanted,
) -> List<List<Pairing>> {
  first_menus = List.filled_by(firsts.size(), first => firsts.dinners(first))
  parallel.filled_by(seconds.size().ceil_div(32), block => {
    start = block * 32
    menus = List.filled_by(min(32, seconds.size() - start), i => seconds.dinners(start + i))
    var leaders = Leaders { firsts, seconds, wanted, best: [] }
    for at, score in scores.pair_scores(kitchen, weight, first_menus, menus) {
      if score > leaders.wanted.limit { continue }
      leaders.offer(Pairing {
        score,
        first: u32(at / menus.size),
        second: u32(start + at % menus.size),
      })
    }

    leaders.best
  })
}

// The terms that the last round used. The next one usually needs lanes of the same width.
type LastTerms = not_made | narrow(Terms<u16>) | wide(Terms<u32>) | widest(Terms<Int>)

spec fn LastTerms.are_for(self, jars: Jars?) -> Bool {
  match self {
    :not_made => true
    :narrow(terms) => terms.is_valid() and jars == terms.jars
    :wide(terms) => terms.is_valid() and jars == terms.jars
    :widest(terms) => terms.is_valid() and jars == terms.jars
  }
}

// `jars` is none for a kitchen that's so costly that it has to be scored in the plain way.
pub type Scorer { kitchen: read Kitchen, weight: WasteWeight, jars: Jars?, terms: LastTerms }
  claim if @jars is some(jars) { jars.is_valid() and jars.gives_scores_of(@kitchen, @weight) }
  claim @terms.are_for(@jars)

pub fn Scorer.new(kitchen: Kitchen, weight: WasteWeight) -> Scorer {
  Scorer { kitchen, weight, jars: Jars.new(kitchen, weight), terms: :not_made }
}

fn LastTerms.fit(edit self, jars: Jars, largest: Int) {
  proved require @are_for(jars) and jars.is_valid() and jars_fit(jars, largest)
  claim @are_for(jars) and self is not :not_made
  claim if self is :narrow(_) { largest <= u16.max_value() }
  claim if self is :wide(_) { largest <= u32.max_value() }

  if largest <= u16.max_value() {
    if self is not :narrow(_) { self = :narrow(Terms<u16>.new(jars)) }
  } else if largest <= u32.max_value() {
    if self is not :wide(_) { self = :wide(Terms<u32>.new(jars)) }
  } else if self is not :widest(_) {
    self = :widest(Terms<Int>.new(jars))
  }
}

fn Scorer.leaders(edit self, firsts: Batch, seconds: Batch, wanted: Wanted) -> List<List<Pairing>> {
  if @jars is some(jars) { @terms.fit(jars, largest_lane(jars, seconds)) }
  match @terms {
    :not_made => plain_leaders(@kitchen, @weight, firsts, seconds, wanted)
    :narrow(terms) => vector_leaders(terms, firsts, seconds, wanted)
    :wide(terms) => vector_leaders(terms, firsts, seconds, wanted)
    :widest(terms) => vector_leaders(terms, firsts, seconds, wanted)
  }
}

// Returns the wanted pairings that repeat no dinner, best first.
pub fn Scorer.best_pairings(
  edit self,
  firsts: Batch,
  seconds: Batch,
  wanted: Wanted,
) -> List<Pairing> {
  var leaders = Leaders { firsts, seconds, wanted, best: [] }
  for part in @leaders(firsts, seconds, wanted) {
    for pairing in part { leaders.offer(pairing) }
  }

  leaders.best
}
