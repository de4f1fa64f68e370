// Finds good weeks, by making menus for each half of the week and scoring every pairing.
// The first round's menus are random, and each later round varies the halves of the best weeks.
part proofs/search

import random
import ./jars { as_menu }
import ./kitchen { Kitchen, Menu }
import ./menus { Choices, is_among }
import ./leaders { Wanted }
import ./orders { Orders, is_best_order, is_order_of }
import ./pairings { Scorer }
import ./ranking { Candidate, Ranking }
import ./scores { WasteWeight, week_score }
import ./truth { Truth, clash }
import ./weeks { Week, keeps_rules }

// How many of the best weeks are kept from round to round, unless more are to be printed.
const parent_count = 32

pub type RoundCount = Int where 1 <= it <= 100
pub type WeekCount = Int where 1 <= it <= 100
pub type MenuCount = Int where 1 <= it <= 100_000

pub data Settings {
  weeks: WeekCount,
  menus: MenuCount,
  rounds: RoundCount,
  waste_weight: WasteWeight,
  seed: u32,
}

pub data Outcome {
  weeks: List<Week>,               // best first
  pairings: Int,                   // how many were scored
  rounds: ProofOnly<List<Truth>>,  // the menus that each round paired
}

spec fn pairing_count(rounds: [Truth]) -> Int {
  rounds.sum(round => round.firsts.size() * round.seconds.size())
}

// Each of the round's pairings scores at least this much in its best order, or else repeats a
// dinner.
spec fn has_none_below(round: Truth, score: Int) -> Bool {
  every first in 0..round.firsts.size() {
    every second in 0..round.seconds.size() {
      round.best_score(first, second) >= score or clash(round.firsts, first, round.seconds, second)
    }
  }
}

pub type Refusal = no_nights | out_every_night | too_costly

// The search is never trusted: each week that it returns has its rules and its score checked.
fn checked_week(kitchen: Kitchen, weight: WasteWeight, candidate: Candidate) -> Week {
  claim result.dinners == candidate.dinners and keeps_rules(kitchen, result.dinners)
  claim scores.are_accounts_of(kitchen, result.dinners, result.accounts)
  claim candidate.score == week_score(kitchen, weight, result.dinners)

  week =
    Week.of(kitchen, candidate.dinners) else panic("the search proposed a week that breaks a rule")
  if scores.totals(kitchen, week.accounts).score(weight) != candidate.score {
    panic("the search's score differs from the week's accounts")
  }

  week
}

// Returns at least one week, or else fails with a Refusal or `menus.TooFewDinners`.
pub fn best_weeks(kitchen: Kitchen, settings: Settings) -> Outcome {
  claim if succeeds { 1 <= result.weeks.size <= settings.weeks }
  claim if succeeds {
    every week in result.weeks {
      keeps_rules(kitchen, week.dinners)
        and scores.are_accounts_of(kitchen, week.dinners, week.accounts)
    }
  }

  // No other order of a week's dinners that fits the nights would score less.
  claim if succeeds {
    every week in result.weeks { is_best_order(kitchen, settings.waste_weight, week.dinners) }
  }

  // The best comes first.
  claim if succeeds {
    every j, later in result.weeks {
      every i in 0..j {
        week_score(kitchen, settings.waste_weight, result.weeks[i].dinners)
          <= week_score(kitchen, settings.waste_weight, later.dinners)
      }
    }
  }

  // Of all the pairings that we're told were scored, none makes a better week than the first.
  claim if succeeds {
    best_score = week_score(kitchen, settings.waste_weight, result.weeks[0].dinners)
    result.pairings == pairing_count(result.rounds) and every round in result.rounds {
      round.kitchen == kitchen
        and round.weight == settings.waste_weight
        and has_none_below(round, best_score)
    }
  }

  // We're only told that no week is possible if that's true.
  claim if fails menus.TooFewDinners { .. } {
    every dinners: Menu { not keeps_rules(kitchen, dinners) }
  }

  claim (fails Refusal.no_nights) == kitchen.nights.is_empty()
  claim (fails Refusal.out_every_night)
    == (not kitchen.nights.is_empty() and every night in kitchen.nights { night.minutes is none })
  claim if fails Refusal.too_costly {
    scores.upper_bound(kitchen, settings.waste_weight) >= Int.max_value()
  }

  if kitchen.nights.is_empty() { fail Refusal.no_nights }
  if kitchen.dinner_count() == 0 { fail Refusal.out_every_night }
  highest_score = Int.of(scores.upper_bound(kitchen, settings.waste_weight)) else Int.max_value()
  if highest_score == Int.max_value() { fail Refusal.too_costly }

  // Random halves might all clash, so the halves of one week that's known to work are among them.
  quickest = menus.quickest_week(kitchen)
  half = kitchen.first_half_size()
  early = Choices(kitchen, 0, half)
  late = Choices(kitchen, half, kitchen.dinner_count())
  var rng = random.new(settings.seed)
  var firsts = early.generate(settings.menus, copy quickest[..half], edit rng)
  var seconds = late.generate(settings.menus, copy quickest[half..], edit rng)
  has_every_menu = firsts.size() < settings.menus and seconds.size() < settings.menus

  var orders = Orders(kitchen, settings.waste_weight)
  var scorer = Scorer(orders)
  var ranking = Ranking(max(settings.weeks, parent_count)), pairings = 0
  spec truth = Truth { kitchen, weight: settings.waste_weight, firsts, seconds }
  prove has_a_week(truth, highest_score) by {
    halves_make_a_week(truth, settings.waste_weight, quickest, half, highest_score)
  }

  spec var rounds = List<Truth>()
  for round in 1..=settings.rounds {
    invariant not ranking.best.is_empty()
      or round == 1 and firsts == truth.firsts and seconds == truth.seconds
    invariant are_best_orders(kitchen, settings.waste_weight, ranking.best)
    invariant pairings == pairing_count(rounds)
    invariant ranking.best.is_empty() or ranking.best[0].score <= highest_score
    invariant every earlier in rounds {
      earlier.kitchen == kitchen
        and earlier.weight == settings.waste_weight
        and not ranking.best.is_empty()
        and has_none_below(earlier, ranking.best[0].score)
    }

    spec paired = Truth { kitchen, weight: settings.waste_weight, firsts, seconds }
    spec before = ranking.best
    wanted = Wanted { count: ranking.capacity, limit: min(ranking.cutoff() - 1, highest_score) }
    found = scorer.best_pairings(firsts, seconds, wanted)
    for at, pairing in found {
      invariant before.is_empty()
        or not ranking.best.is_empty() and ranking.best[0].score <= before[0].score
      invariant at == 0 or ranking.best[0].score <= found[0].score

      dinners =
        early.arrange(firsts.dinners(pairing.first)) + late.arrange(seconds.dinners(pairing.second))
      order = orders.best(dinners, highest_score)
        else panic("the search proposed a week that doesn't fit")
      ranking.offer(Candidate { score: pairing.score, dinners: order.dinners })
    }

    prove has_none_below(paired, ranking.best[0].score)
    spec rounds = rounds + [paired]
    pairings += firsts.size() * seconds.size()
    if has_every_menu or round == settings.rounds { break }

    firsts =
      early.vary(ranking.best.map(week => copy week.dinners[..half]), settings.menus, edit rng)
    seconds =
      late.vary(ranking.best.map(week => copy week.dinners[half..]), settings.menus, edit rng)
  }

  best = ranking.best.first_items(settings.weeks)
  Outcome {
    weeks: best.map(each => checked_week(kitchen, settings.waste_weight, each)),
    pairings,
    rounds: proof_only(rounds),
  }
}
