// Scores every pairing of a round's first and second halves, and keeps the best.
import parallel
import ./batches { Batch }
import ./jars { Jars }
import ./kitchen { Kitchen }
import ./lanes { Lane }
import ./leaders { Leaders, Pairing, Truth, Wanted }
import ./plans { Plan }
import ./scores { WasteWeight }
import ./terms { Terms, jars_fit, largest_lane, menus_fit }
import ./vector_scores { block_size }

fn vector_leaders<T: Lane>(
  terms: Terms<T>,
  firsts: Batch,
  seconds: Batch,
  wanted: Wanted,
  truth: ProofOnly<Truth>,
) -> List<List<Pairing>> {
  proved require terms.is_valid() and menus_fit(terms.jars, seconds, T.largest)
  proved require terms.jars.gives_scores_of(truth.kitchen, truth.weight)
    and truth.firsts == firsts
    and truth.seconds == seconds

  plan = Plan<T>.new(terms, seconds)
  menus = firsts.by_core()
  parallel.map(menus.chunks(block_size).list(), block => {
    var leaders = Leaders(firsts, seconds, wanted)
    vector_scores.score_block(terms, plan, firsts, block, edit leaders, truth)
    leaders.best
  })
}

fn plain_leaders(
  kitchen: Kitchen,
  weight: WasteWeight,
  firsts: Batch,
  seconds: Batch,
  wanted: Wanted,
) -> List<List<Pairing>> {
  first_menus = List.filled_by(firsts.size(), first => firsts.dinners(first))
  parallel.filled_by(seconds.size().ceil_div(32), block => {
    start = block * 32
    menus = List.filled_by(min(32, seconds.size() - start), i => seconds.dinners(start + i))
    var leaders = Leaders(firsts, seconds, wanted)
    for at, score in scores.pair_scores(kitchen, weight, first_menus, menus) {
      if score > leaders.wanted.limit { continue }
      leaders.offer(Pairing {
        score,
        first: u32(at / menus.size),
        second: u32(start + at % menus.size),
      })
    }

    leaders.best
  })
}

// The terms that the last round used. The next one usually needs lanes of the same width.
type LastTerms = not_made | narrow(Terms<u16>) | wide(Terms<u32>) | widest(Terms<Int>)

spec fn LastTerms.are_for(self, jars: Jars?) -> Bool {
  match self {
    :not_made => true
    :narrow(terms) => terms.is_valid() and jars == terms.jars
    :wide(terms) => terms.is_valid() and jars == terms.jars
    :widest(terms) => terms.is_valid() and jars == terms.jars
  }
}

// `jars` is none for a kitchen that's so costly that it has to be scored in the plain way.
pub type Scorer { kitchen: read Kitchen, weight: WasteWeight, jars: Jars?, terms: LastTerms }
  claim if @jars is some(jars) { jars.is_valid() and jars.gives_scores_of(@kitchen, @weight) }
  claim @terms.are_for(@jars)

pub fn Scorer.new(kitchen: Kitchen, weight: WasteWeight) -> Scorer {
  Scorer { kitchen, weight, jars: Jars.new(kitchen, weight), terms: :not_made }
}

fn LastTerms.fit(edit self, jars: Jars, largest: Int) {
  proved require @are_for(jars) and jars.is_valid() and jars_fit(jars, largest)
  claim @are_for(jars) and self is not :not_made
  claim if self is :narrow(_) { largest <= u16.max_value() }
  claim if self is :wide(_) { largest <= u32.max_value() }

  if largest <= u16.max_value() {
    if self is not :narrow(_) { self = :narrow(Terms<u16>.new(jars)) }
  } else if largest <= u32.max_value() {
    if self is not :wide(_) { self = :wide(Terms<u32>.new(jars)) }
  } else if self is not :widest(_) {
    self = :widest(Terms<Int>.new(jars))
  }
}

fn Scorer.leaders(edit self, firsts: Batch, seconds: Batch, wanted: Wanted) -> List<List<Pairing>> {
  if @jars is some(jars) { @terms.fit(jars, largest_lane(jars, seconds)) }
  truth: ProofOnly<Truth> =
    proof_only(Truth { kitchen: @kitchen, weight: @weight, firsts, seconds })
  match @terms {
    :not_made => plain_leaders(@kitchen, @weight, firsts, seconds, wanted)
    :narrow(terms) => vector_leaders(terms, firsts, seconds, wanted, truth)
    :wide(terms) => vector_leaders(terms, firsts, seconds, wanted, truth)
    :widest(terms) => vector_leaders(terms, firsts, seconds, wanted, truth)
  }
}

// Returns the wanted pairings that repeat no dinner, best first.
pub fn Scorer.best_pairings(
  edit self,
  firsts: Batch,
  seconds: Batch,
  wanted: Wanted,
) -> List<Pairing> {
  var leaders = Leaders(firsts, seconds, wanted)
  for part in @leaders(firsts, seconds, wanted) {
    for pairing in part { leaders.offer(pairing) }
  }

  leaders.best
}
