// Why a Fridge only has to remember one package, and what's known of the food that's thrown out.
part of fridge

pub spec fn as_ints(used: [Size]) -> [Int] { used.map(grams => Int(grams)) }

pub spec fn are_grams(used: [Int]) -> Bool {
  every grams in used { grams >= 0 }
}

pub proof fn ends_are_in_order(food: Ingredient, a: Int, b: Int) {
  claim a <= exact_end(food, a) < a + food.package
  claim if a <= exact_end(food, b) { exact_end(food, a) <= exact_end(food, b) }
  claim if a > exact_end(food, b) { exact_end(food, a) >= exact_end(food, b) + food.package }
  claim exact_end(food, food.stock) == food.stock
}

// Later nights never take back what has been thrown out.
pub proof fn gone_grows(food: Ingredient, used: [Int], nights: Int) {
  require are_grams(used), 0 <= nights <= used.size
  claim 0 <= used.sum() <= exact_cooked(food, used) <= exact_gone(food, used)
  claim exact_gone(food, used[..nights]) + used[nights..].sum() <= exact_gone(food, used)
  claim exact_cooked(food, used[..nights]) + used[nights..].sum() <= exact_cooked(food, used)
  decreases used.size

  if used.size > 0 {
    gone_grows(food, used[..used.size - 1], min(nights, used.size - 1))
  }
}

// Nor does using more on any night.
pub proof fn more_use_more_gone(food: Ingredient, less: [Int], more: [Int]) {
  require less.size == more.size, every night, grams in less { grams <= more[night] }
  claim exact_cooked(food, less) <= exact_cooked(food, more)
  claim exact_gone(food, less) <= exact_gone(food, more)
  decreases less.size

  if less.size > 0 {
    more_use_more_gone(food, less[..less.size - 1], more[..more.size - 1])
  }

  if food.lasts is some(days) and days < less.size {
    opened = less.size - days
    if days > 0 { more_use_more_gone(food, less[..opened], more[..opened]) }
  }
}

// Only stock is ever thrown out unopened.
pub proof fn only_opened_goes(food: Ingredient, used: [Int]) {
  require are_grams(used)
  claim exact_gone(food, used) <= max(food.stock, exact_end(food, exact_cooked(food, used)))

  if food.lasts is some(days) and days < used.size { gone_grows(food, used, used.size - days) }
}

// So a package that's needed for what's gone is needed for what's cooked.
pub proof fn opened_by_a_dinner(food: Ingredient, used: [Int], packages: Int) {
  spec before_last = food.stock + (packages - 1) * food.package

  require are_grams(used)

  claim if packages >= 1 {
    (exact_gone(food, used) > before_last) == (exact_cooked(food, used) > before_last)
  }

  only_opened_goes(food, used)
}

// Food that has no last night is never thrown out.
pub proof fn ageless_food_stays(food: Ingredient, used: [Int]) {
  require are_grams(used), not food.ages()
  claim exact_gone(food, used) == used.sum() == exact_cooked(food, used)
  decreases used.size

  if used.size > 0 { ageless_food_stays(food, used[..used.size - 1]) }
}

// Food that no dinner uses is never bought.
pub proof fn unused_food_is_stock(food: Ingredient, used: [Int]) {
  require are_grams(used), used.sum() == 0
  claim exact_cooked(food, used) <= exact_gone(food, used) <= food.stock
  decreases used.size

  if used.size > 0 { unused_food_is_stock(food, used[..used.size - 1]) }
}

// At most the stock is thrown out, and a package on each night.
pub proof fn thrown_is_limited(food: Ingredient, used: [Int]) {
  require are_grams(used)
  claim exact_gone(food, used) <= used.sum() + food.stock + used.size * food.package
  decreases used.size

  if used.size > 0 { thrown_is_limited(food, used[..used.size - 1]) }
}

// With no stock, the worst is that each dinner opens its own packages.
pub proof fn own_packages_are_most(food: Ingredient, used: [Int]) {
  spec most = used.sum(grams => exact_end(food, grams))

  require are_grams(used), food.stock == 0

  claim exact_gone(food, used) <= most and exact_end(food, most) == most
  claim if food.lasts == 0 { exact_gone(food, used) == most }

  decreases used.size

  if used.size > 0 {
    earlier = used[..used.size - 1]
    own_packages_are_most(food, earlier)
    only_opened_goes(food, used)
    whole_packages_add(food, earlier.sum(grams => exact_end(food, grams)), used[used.size - 1])
    ends_are_in_order(food, exact_cooked(food, used), most)
  }
}

proof fn whole_packages_add(food: Ingredient, whole: Int, grams: Int) {
  require food.stock == 0, exact_end(food, whole) == whole
  claim exact_end(food, whole + grams) == whole + exact_end(food, grams)
  claim exact_end(food, whole + exact_end(food, grams)) == whole + exact_end(food, grams)
}

// A package serves at most one dinner on each night that it's good for.
pub proof fn packages_serve_few(food: Ingredient, days: Size, used: [Int], more: Size) {
  require are_grams(used), food.lasts == days
  require used.count(grams => grams > 0) > more * (days + 1)
  claim exact_end(food, exact_cooked(food, used)) >= exact_end(food, 1) + more * food.package
  decreases used.size

  night = used.size - 1
  cooked = exact_cooked(food, used)
  gone_grows(food, used[..night], 0)
  if used[night] == 0 {
    packages_serve_few(food, days, used[..night], more)
  } else if more > 0 {
    // This dinner comes too late for whatever was open after the `stale` nights.
    stale = used[..night - days]
    packages_serve_few(food, days, stale, more - 1)
    ends_are_in_order(food, cooked, exact_cooked(food, stale))
  }
}

// Where the package ends that was at the front of the queue after this night's dinner.
spec fn end_on(food: Ingredient, used: [Int], night: Int) -> Int {
  opaque
  if 0 <= night < used.size { exact_end(food, exact_cooked(food, used[..night + 1])) } else { 0 }
}

// Whatever is open is in one package, and that was opened `life` days before its last night.
pub spec fn Fridge.is_right(self, food: Ingredient) -> Bool {
  opaque
  opened = @last_night - food.life()
  are_grams(@used)
    and @gone == exact_gone(food, @used)
    and @open_end == exact_end(food, @gone)
    and 0 <= opened <= @used.size
    and (@gone == @open_end or @last_night >= @used.size)
    and every night in 0..@used.size {
      if night < opened {
        end_on(food, @used, night) <= @gone
      } else {
        end_on(food, @used, night) == @open_end
      }
    }
}

proof fn night_is_right(food: Ingredient, was: Fridge, grams: Size, now: Fridge) {
  spec night = was.used.size
  spec cooked = was.gone + grams
  spec last_night = if cooked > was.open_end { night + food.life() } else { was.last_night }
  spec end = if cooked > was.open_end { exact_end(food, cooked) } else { was.open_end }

  require was.is_right(food), night < max_nights, now.used == was.used + [Int(grams)]
  require now.gone == max(if last_night <= night { end } else { cooked }, food.due[night])
  require now.open_end == if now.gone > end { exact_end(food, now.gone) } else { end }
  require now.last_night == if now.gone > end { night + 1 + food.life() } else { last_night }

  claim now.is_right(food) and now.gone == exact_gone(food, now.used) >= cooked

  ends_are_in_order(food, cooked, was.gone)
  ends_are_in_order(food, was.gone, cooked)
  ends_are_in_order(food, now.gone, cooked)
  ends_are_in_order(food, cooked, now.gone)
  prove now.used[..night] == was.used
  prove exact_cooked(food, now.used) == cooked
  prove every earlier in 0..night {
    end_on(food, now.used, earlier) == end_on(food, was.used, earlier)
  }

  prove if food.life() <= night {
    end_on(food, now.used, night - food.life())
      == exact_end(food, exact_cooked(food, now.used[..now.used.size - food.life()]))
  }
}
