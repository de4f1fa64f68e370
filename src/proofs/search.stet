// Why the first round always finds a week.
part of search

// Some pairing repeats no dinner, and is within the limit.
spec fn has_a_week(truth: Truth, limit: Int) -> Bool {
  any first in 0..truth.firsts.size() {
    any second in 0..truth.seconds.size() {
      truth.base_score(first, second) <= limit
        and not clash(truth.firsts, first, truth.seconds, second)
    }
  }
}

proof fn halves_make_a_week(truth: Truth, week: [Size], half: Size, limit: Int) {
  require keeps_rules(truth.kitchen, week), half <= week.size <= 1 << 48
  require any at in 0..truth.firsts.size() {
    is_among(truth.firsts.exact_dinners(at), week[..half])
  }

  require any at in 0..truth.seconds.size() {
    is_among(truth.seconds.exact_dinners(at), week[half..])
  }

  require every dinners: Menu {
    dinners.size > week.size or base_score(truth.kitchen, truth.weight, dinners) <= limit
  }

  claim has_a_week(truth, limit)
}
