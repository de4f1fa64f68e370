// Finds good weeks, by making menus for each half of the week and scoring every pairing.
// The first round's menus are random, and each later round varies the halves of the best weeks.
import parallel
import random
import ./batches { Batch }
import ./kitchen { Kitchen, Menu }
import ./menus { Choices }
import ./ranking { Candidate, Ranking }
import ./scores { WasteWeight }
import ./vector_scores { Scorer, lanes }
import ./weeks { Week }

// How many of the best weeks are kept from round to round, unless more are to be printed.
const parent_count = 32

pub type RoundCount = Int where 1 <= it <= 100
pub type WeekCount = Int where 1 <= it <= 100
pub type MenuCount = Int where 1 <= it <= 100_000

pub data Settings {
  weeks: WeekCount,
  menus: MenuCount,
  rounds: RoundCount,
  waste_weight: WasteWeight,
  seed: u32,
}

pub data Outcome {
  weeks: List<Week>,  // best first
  pairings: Int,      // how many were scored
}

pub type Refusal = no_nights | too_costly

// Ranks the pairings that repeat no dinner. `pair_scores` is laid out as `scores.pair_scores` says.
fn rank_block(firsts: [Menu], seconds: [Menu], pair_scores: [Int], capacity: Int) -> Ranking {
  var ranking = Ranking(capacity), cutoff = ranking.cutoff()
  for at, score in pair_scores {
    if score >= cutoff { continue }
    first = firsts[at / seconds.size]
    second = seconds[at % seconds.size]
    if first.any(dinner => second.has(dinner)) { continue }
    ranking.offer(Candidate { score, dinners: first + second })
    cutoff = ranking.cutoff()
  }

  ranking
}

// Scores every pairing, and offers the best to `ranking`. The blocks are merged in order, so the
// answer doesn't depend on the number of cores.
fn rank_pairings(
  kitchen: Kitchen,
  weight: WasteWeight,
  firsts: [Menu],
  seconds: [Menu],
  edit ranking: Ranking,
) {
  capacity = ranking.capacity
  scorer = Scorer.new(kitchen, weight, firsts)
  block_rankings = parallel.filled_by(seconds.size.ceil_div(lanes), index => {
    block = seconds[index * lanes..].first_items(lanes)
    pair_scores = scorer?.pair_scores(block) else scores.pair_scores(kitchen, weight, firsts, block)
    rank_block(firsts, block, pair_scores, capacity)
  })

  for block_ranking in block_rankings {
    for candidate in block_ranking.best { ranking.offer(candidate) }
  }
}

fn listed(choices: Choices, batch: Batch) -> List<Menu> {
  List.filled_by(batch.size(), menu => choices.arrange(batch.dinners(menu)))
}

// The search is never trusted: each week that it returns has its rules and its score checked.
fn checked_week(kitchen: Kitchen, weight: WasteWeight, candidate: Candidate) -> Week {
  week =
    Week.of(kitchen, candidate.dinners) else panic("the search proposed a week that breaks a rule")
  if scores.totals(kitchen, week.accounts).score(weight) != candidate.score {
    panic("the search's score differs from the week's accounts")
  }

  week
}

// Returns at least one week, or else fails with a Refusal or `menus.TooFewDinners`.
pub fn best_weeks(kitchen: Kitchen, settings: Settings) -> Outcome {
  if kitchen.nights.is_empty() { fail Refusal.no_nights }
  if scores.upper_bound(kitchen, settings.waste_weight) >= Int.max_value() {
    fail Refusal.too_costly
  }

  // Random halves might all clash, so the halves of one week that's known to work are among them.
  quickest = Choices(kitchen, 0, kitchen.nights.size).quickest()
  half = kitchen.first_half_size()
  early = Choices(kitchen, 0, half)
  late = Choices(kitchen, half, kitchen.nights.size)
  var rng = random.new(settings.seed)
  var firsts = early.generate(settings.menus, copy quickest[..half], edit rng)
  var seconds = late.generate(settings.menus, copy quickest[half..], edit rng)
  has_every_menu = firsts.size() < settings.menus and seconds.size() < settings.menus

  var ranking = Ranking(max(settings.weeks, parent_count)), pairings = 0
  for round in 1..=settings.rounds {
    rank_pairings(
      kitchen,
      settings.waste_weight,
      listed(early, firsts),
      listed(late, seconds),
      edit ranking,
    )
    pairings += firsts.size() * seconds.size()
    if has_every_menu or round == settings.rounds { break }

    firsts =
      early.vary(ranking.best.map(week => copy week.dinners[..half]), settings.menus, edit rng)
    seconds =
      late.vary(ranking.best.map(week => copy week.dinners[half..]), settings.menus, edit rng)
  }

  best = ranking.best.first_items(settings.weeks)
  Outcome { weeks: best.map(each => checked_week(kitchen, settings.waste_weight, each)), pairings }
}
