// Finds good weeks, by making menus for each half of the week and scoring every pairing.
import parallel
import random
import ./kitchen { Kitchen, Menu }
import ./menus { Choices }
import ./ranking { Candidate, Ranking }
import ./scores { WasteWeight }
import ./vector_scores { Scorer, lanes }
import ./weeks { Week }

pub type WeekCount = Int where 1 <= it <= 100
pub type MenuCount = Int where 1 <= it <= 100_000

pub data Settings { weeks: WeekCount, menus: MenuCount, waste_weight: WasteWeight, seed: u32 }

pub data Outcome {
  weeks: List<Week>,  // best first
  pairings: Int,      // how many were scored
}

pub type Refusal = no_nights | too_costly

// Ranks the pairings that repeat no dinner. `pair_scores` is laid out as `scores.pair_scores` says.
fn rank_block(firsts: [Menu], seconds: [Menu], pair_scores: [Int], capacity: Int) -> Ranking {
  var ranking = Ranking(capacity), cutoff = ranking.cutoff()
  for at, score in pair_scores {
    if score >= cutoff { continue }
    first = firsts[at / seconds.size]
    second = seconds[at % seconds.size]
    if first.any(dinner => second.has(dinner)) { continue }
    ranking.offer(Candidate { score, dinners: first + second })
    cutoff = ranking.cutoff()
  }

  ranking
}

// Scores every pairing, and offers the best to `ranking`. The blocks are merged in order, so the
// answer doesn't depend on the number of cores.
fn rank_pairings(
  kitchen: Kitchen,
  settings: Settings,
  firsts: [Menu],
  seconds: [Menu],
  edit ranking: Ranking,
) {
  scorer = Scorer.new(kitchen, settings.waste_weight, firsts)
  block_rankings = parallel.filled_by(seconds.size.ceil_div(lanes), index => {
    block = seconds[index * lanes..].first_items(lanes)
    pair_scores = scorer?.pair_scores(block)
      else scores.pair_scores(kitchen, settings.waste_weight, firsts, block)
    rank_block(firsts, block, pair_scores, settings.weeks)
  })

  for block_ranking in block_rankings {
    for candidate in block_ranking.best { ranking.offer(candidate) }
  }
}

// Returns up to `count` menus for the nights that begin at `start`. `required` is one of them.
fn menus_with(
  kitchen: Kitchen,
  start: Size,
  required: Menu,
  count: MenuCount,
  edit rng: random.Rng,
) -> List<Menu> {
  var found = Choices(kitchen, start, start + required.size).generate(count, edit rng)
  if not found.has(required) { found[0] = required }
  found
}

// The search is never trusted: each week that it returns has its rules and its score checked.
fn checked_week(kitchen: Kitchen, weight: WasteWeight, candidate: Candidate) -> Week {
  week =
    Week.of(kitchen, candidate.dinners) else panic("the search proposed a week that breaks a rule")
  if scores.totals(kitchen, week.accounts).score(weight) != candidate.score {
    panic("the search's score differs from the week's accounts")
  }

  week
}

// Returns at least one week, or else fails with a Refusal or `menus.TooFewDinners`.
pub fn best_weeks(kitchen: Kitchen, settings: Settings) -> Outcome {
  if kitchen.nights.is_empty() { fail Refusal.no_nights }
  if scores.upper_bound(kitchen, settings.waste_weight) >= Int.max_value() {
    fail Refusal.too_costly
  }

  // Random halves might all clash, so the halves of one week that's known to work are among them.
  quickest = Choices(kitchen, 0, kitchen.nights.size).quickest()
  half = kitchen.first_half_size()
  var rng = random.new(settings.seed)
  firsts = menus_with(kitchen, 0, quickest[..half], settings.menus, edit rng)
  seconds = menus_with(kitchen, half, quickest[half..], settings.menus, edit rng)

  var ranking = Ranking(settings.weeks)
  rank_pairings(kitchen, settings, firsts, seconds, edit ranking)

  weeks = ranking.best.map(candidate => checked_week(kitchen, settings.waste_weight, candidate))
  Outcome { weeks, pairings: firsts.size * seconds.size }
}
