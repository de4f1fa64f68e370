// Why the first round always finds a week.
part of search

// Some pairing repeats no dinner, and is within the limit.
spec fn has_a_week(truth: Truth, limit: Int) -> Bool {
  any first in 0..truth.firsts.size() {
    any second in 0..truth.seconds.size() {
      truth.best_score(first, second) <= limit
        and not clash(truth.firsts, first, truth.seconds, second)
    }
  }
}

proof fn halves_make_a_week(truth: Truth, weight: WasteWeight, week: Menu, half: Size, limit: Int) {
  require truth.weight == weight, keeps_rules(truth.kitchen, week), half <= week.size <= 1 << 48
  require any at in 0..truth.firsts.size() {
    is_among(truth.firsts.exact_dinners(at), week[..half])
  }

  require any at in 0..truth.seconds.size() {
    is_among(truth.seconds.exact_dinners(at), week[half..])
  }

  require week_score(truth.kitchen, weight, week) <= limit
  claim has_a_week(truth, limit)

  prove every first in 0..truth.firsts.size() {
    every second in 0..truth.seconds.size() {
      if is_among(truth.firsts.exact_dinners(first), week[..half])
          and is_among(truth.seconds.exact_dinners(second), week[half..]) {
        truth.best_score(first, second) <= limit
          and not clash(truth.firsts, first, truth.seconds, second)
      }
    }
  } by {
    no_order_is_better(truth, weight, first, second, week)
  }
}

// A pairing's best score is what it says: no order of its dinners that fits the nights scores less.
pub proof fn no_order_is_better(
  truth: Truth,
  weight: WasteWeight,
  first: Int,
  second: Int,
  order: Menu,
) {
  require truth.weight == weight, is_order_of(truth.kitchen, truth.dinners(first, second), order)
  claim truth.best_score(first, second) <= week_score(truth.kitchen, weight, order)

  orders.best_is_least(truth.kitchen, weight, truth.dinners(first, second), order)
}

spec fn are_best_orders(kitchen: Kitchen, weight: Int, weeks: [Candidate]) -> Bool {
  every week in weeks { is_best_order(kitchen, weight, week.dinners) }
}
