// Scores every pairing of a round's first and second halves, and keeps the best.
import hint
import parallel
import ./batches { Batch }
import ./jars { Jars }
import ./kitchen { Kitchen }
import ./lanes { Lane }
import ./plans { Plan }
import ./scores { WasteWeight }
import ./terms { Terms, largest_lane }
import ./vector_scores { block_size }

// `first` and `second` are positions in their batches.
pub data Pairing { score: Int, first: u32, second: u32 }

// Which pairings to keep: the best `count` different weeks that score at most `limit`.
pub data Wanted { count: Int, limit: Int }

// Ties are broken in this order. It's arbitrary, but another would change which weeks are printed.
fn Pairing.place(self) -> (Int, u32, u32, u32) { (@score, @second / 32, @first, @second) }

// The best pairings so far, best first.
type Leaders { firsts: read Batch, seconds: read Batch, wanted: Wanted, best: List<Pairing> }

fn Leaders.has_dinner(self, pairing: Pairing, dinner: u32) -> Bool {
  @firsts.has(pairing.first, dinner) or @seconds.has(pairing.second, dinner)
}

fn Leaders.is_same_week(self, a: Pairing, b: Pairing) -> Bool {
  a.score == b.score
    and @firsts.all(a.first, dinner => @has_dinner(b, dinner))
    and @seconds.all(a.second, dinner => @has_dinner(b, dinner))
}

// Pairings can be offered in any order. Returns the highest score that might still be kept.
fn Leaders.offer(edit self, pairing: Pairing) -> Int {
  hint.no_inline()
  at = @best.partition_point(other => other.place() < pairing.place())
  if at >= @wanted.count { return @wanted.limit }
  if not @seconds.all(pairing.second, dinner => not @firsts.has(pairing.first, dinner)) {
    return @wanted.limit
  }

  if @best.find_where(other => @is_same_week(other, pairing)) is some(twin) {
    if twin < at { return @wanted.limit }
    @best.remove(twin)
  }

  @best.insert(at, pairing)
  @best.truncate(@wanted.count)
  if @best.size == @wanted.count { @wanted.limit = @best[@best.size - 1].score }
  @wanted.limit
}

fn vector_leaders<T: Lane>(
  terms: Terms<T>,
  firsts: Batch,
  seconds: Batch,
  wanted: Wanted,
) -> List<List<Pairing>> {
  plan = Plan<T>.new(terms, seconds)
  menus = firsts.by_core()
  parallel.map(menus.chunks(block_size).list(), block => {
    var leaders = Leaders { firsts, seconds, wanted, best: [] }
    vector_scores.score_block(terms, plan, firsts, block, wanted.limit, (first, second, score) => {
      leaders.offer(Pairing { score, first, second })
    })

    leaders.best
  })
}

fn plain_leaders(
  kitchen: Kitchen,
  weight: WasteWeight,
  firsts: Batch,
  seconds: Batch,
  wanted: Wanted,
) -> List<List<Pairing>> {
  first_menus = List.filled_by(firsts.size(), first => firsts.dinners(first))
  parallel.filled_by(seconds.size().ceil_div(32), block => {
    start = block * 32
    menus = List.filled_by(min(32, seconds.size() - start), i => seconds.dinners(start + i))
    var leaders = Leaders { firsts, seconds, wanted, best: [] }
    for at, score in scores.pair_scores(kitchen, weight, first_menus, menus) {
      if score > leaders.wanted.limit { continue }
      _ = leaders.offer(Pairing {
        score,
        first: u32(at / menus.size),
        second: u32(start + at % menus.size),
      })
    }

    leaders.best
  })
}

// `jars` is none for a kitchen that's so costly that it has to be scored in the plain way. Most
// kitchens only need the narrowest terms, so those are kept from round to round.
pub type Scorer { kitchen: read Kitchen, weight: WasteWeight, jars: (Jars, Terms<u16>)? }

pub fn Scorer.new(kitchen: Kitchen, weight: WasteWeight) -> Scorer {
  jars = Jars.new(kitchen, weight) else return Scorer { kitchen, weight, jars: none }
  narrow = Terms<u16>.new(jars)
  Scorer { kitchen, weight, jars: (jars, narrow) }
}

fn Scorer.leaders(self, firsts: Batch, seconds: Batch, wanted: Wanted) -> List<List<Pairing>> {
  some((jars, narrow)) = @jars else return plain_leaders(@kitchen, @weight, firsts, seconds, wanted)
  largest = largest_lane(jars, seconds)
  if largest <= u16.max_value() {
    vector_leaders(narrow, firsts, seconds, wanted)
  } else if largest <= u32.max_value() {
    vector_leaders(Terms<u32>.new(jars), firsts, seconds, wanted)
  } else {
    vector_leaders(Terms<Int>.new(jars), firsts, seconds, wanted)
  }
}

// Returns the wanted pairings that repeat no dinner, best first.
pub fn Scorer.best_pairings(self, firsts: Batch, seconds: Batch, wanted: Wanted) -> List<Pairing> {
  var leaders = Leaders { firsts, seconds, wanted, best: [] }
  for part in @leaders(firsts, seconds, wanted) {
    for pairing in part {
      if pairing.score <= leaders.wanted.limit { _ = leaders.offer(pairing) }
    }
  }

  leaders.best
}
