import ./kitchen { Ingredient, Menu, Portion }
import ./plain_fridge { Household }
import ./plain_search { plain_best_weeks }
import ./samples { pasta, slaw, soup }

const roomy = Settings { weeks: 5, menus: 1000, rounds: 3, waste_weight: 3, seed: 1 }

test "the week that finishes the cream and the cabbage comes first" {
  outcome = best_weeks(samples.small(), roomy)
  found = outcome.weeks.map(week => week.dinners)
  expect found.size == 3 and found[0] == [pasta, soup] and found[1] == [slaw, soup]
  expect found[2].sorted() == [pasta, slaw]  // These two fit in either order.
}

// Scores a week from SPEC.md's words, with none of the program's code: the whole week's needs are
// met by buying one package at a time.
fn model_score(kitchen: Kitchen, weight: Int, dinners: Menu) -> Int {
  var score = 0
  for i, food in kitchen.ingredients {
    var left: Int = food.stock
    for dinner in dinners {
      for portion in kitchen.recipes[dinner].portions {
        if portion.ingredient == i { left -= portion.grams }
      }
    }

    while left < 0 {
      left += food.package
      score += food.price
    }

    if food.keeps or food.is_excluded { continue }
    score += weight * ((left * food.price + food.package - 1) / food.package)
  }

  score
}

test "with room for every menu, the search finds the best weeks that exist" (
  seed: u32,
  nights: u8,
  spare_recipes: u8,
  waste_weight: WasteWeight,
) {
  night_count = 1 + nights % 5
  kitchen = samples.any_kitchen(seed, night_count, night_count + spare_recipes % 4)
  possible = samples.every_menu(kitchen, kitchen.nights)
  settings = Settings { ..roomy, waste_weight, seed }
  if possible.is_empty() {
    expect best_weeks(kitchen, settings) fails menus.TooFewDinners { .. }
    return
  }

  sets = Set.of(possible.map(menu => menu.sorted()))
  expected = sets.map(dinners => model_score(kitchen, waste_weight, dinners)).sorted()
  found = best_weeks(kitchen, settings).weeks.map(week => week.dinners)
  expect found.map(dinners => model_score(kitchen, waste_weight, dinners))
    == expected.first_items(5)
  expect found.all(dinners => possible.has(dinners))
  expect Set.of(found.map(dinners => dinners.sorted())).size == found.size
}

test "with room for every menu, the search finds the best weeks in their best orders" (
  seed: u32,
  nights: u8,
  spare_recipes: u8,
  waste_weight: WasteWeight,
) {
  night_count = 1 + nights % 5
  kitchen = samples.any_kitchen(seed, night_count, night_count + spare_recipes % 3)
  house = Household(each(kitchen, samples.with_nights_out(kitchen, seed)), seed)
  possible = samples.every_menu(house.kitchen, house.kitchen.nights)
  if possible.is_empty() { return }

  var least = Map<Menu, Int>()
  for dinners in possible {
    score = house.score(waste_weight, dinners)
    edit known = least.get_or_insert(dinners.sorted(), score)
    known = min(known, score)
  }

  found = best_weeks(house.kitchen, Settings { ..roomy, waste_weight, seed }).weeks
  expect found.map(week => house.score(waste_weight, week.dinners))
    == least.values().sorted().first_items(5)
  expect Set.of(found.map(week => week.dinners.sorted())).size == found.size
  for week in found {
    expect possible.has(week.dinners)
    expect house.score(waste_weight, week.dinners) == least[week.dinners.sorted()]
  }
}

test "a week is found even if each night throws out nearly a whole package" {
  oysters = Ingredient { name: "oysters", package: 1000, price: 900, lasts: 0 }
  week = best_weeks(samples.one_food(oysters, [1; 7], 7), roomy).weeks[0]
  expect week.accounts[0].packages() == 7 and week.accounts[0].thrown == [999; 6]
}

test "if any week exists, one is found even with one menu for each half" (seed: u32, recipes: u8) {
  kitchen = samples.any_kitchen(seed, 7, 7 + recipes % 9)
  _ = menus.quickest_week(kitchen) catch _ { return }
  expect not best_weeks(kitchen, Settings { ..roomy, menus: 1, seed }).weeks.is_empty()
}

test "a kitchen with no nights is refused" {
  expect best_weeks(Kitchen { ..samples.small(), nights: [] }, roomy) fails Refusal.no_nights
}

test "a kitchen in which we're out every night is refused" {
  var kitchen = samples.small()
  for edit night in kitchen.nights { night.minutes = none }
  expect best_weeks(kitchen, roomy) fails Refusal.out_every_night
}

test "a kitchen whose scores might overflow is refused" {
  var kitchen = samples.small()
  saffron = Ingredient { name: "saffron", package: 1, price: 100_000_000, stock: 1_000_000 }
  kitchen.ingredients.grow_by(1000, saffron)
  expect best_weeks(kitchen, Settings { ..roomy, waste_weight: 100 }) fails Refusal.too_costly
  expect best_weeks(kitchen, roomy).weeks[0].dinners == [pasta, soup]
}

fn best_score(kitchen: Kitchen, settings: Settings) -> Int {
  model_score(kitchen, settings.waste_weight, best_weeks(kitchen, settings).weeks[0].dinners)
}

test "later rounds never lose the best week, and mostly improve on it" {
  var improved = 0
  for seed in 0..10 {
    kitchen = samples.any_kitchen(u32(seed), 7, 60)
    once = best_score(kitchen, Settings { ..roomy, menus: 50, rounds: 1 })
    refined = best_score(kitchen, Settings { ..roomy, menus: 50, rounds: 4 })
    expect refined <= once
    improved += Int(refined < once)
  }

  expect improved > 5
}

fn expect_plain_weeks(kitchen: Kitchen, settings: Settings) {
  plain = plain_best_weeks(kitchen, settings) catch shortage {
    _ = best_weeks(kitchen, settings) catch menus.TooFewDinners(found) {
      expect found == shortage
      return
    }

    panic("only the plain search says that no week is possible")
  }

  outcome = best_weeks(kitchen, settings)
  expect (outcome.weeks.map(week => week.dinners), outcome.pairings) == plain
}

test "the weeks are the plain search's, in the same order" (
  seed: u32,
  nights: u8,
  recipes: u8,
  menu_count: u8,
  waste_weight: WasteWeight,
) {
  kitchen = samples.any_kitchen(seed, 7 - nights % 7, 30 - recipes % 30)
  expect_plain_weeks(kitchen, Settings {
    weeks: 1 + seed % 40,
    menus: 50 - menu_count % 50,
    rounds: 3,
    waste_weight,
    seed,
  })
}

test "the weeks are the plain search's around nights out" (seed: u32, nights: u8, recipes: u8) {
  kitchen = samples.any_kitchen(seed, 6 - nights % 6, 20 - recipes % 20)
  expect_plain_weeks(samples.with_nights_out(kitchen, seed), Settings { ..roomy, menus: 20, seed })
}

test "the weeks are the plain search's if food goes off, in the same orders" (
  seed: u32,
  nights: u8,
) {
  var kitchen = Household(samples.any_kitchen(seed, 5 - nights % 5, 12), seed).kitchen
  if seed % 4 == 0 {
    // This is too much for the vector scorer.
    kitchen.ingredients.push(Ingredient {
      name: "",
      package: 1,
      price: 100_000_000,
      stock: 1_000_000,
    })
  }

  expect_plain_weeks(kitchen, Settings { weeks: 40, menus: 7, rounds: 3, waste_weight: 100, seed })
}

test "the weeks are the plain search's in the demo, with hundreds of menus" {
  // The plain search would take hours to try every order of so many weeks.
  var kitchen = samples.demo()
  for edit food in kitchen.ingredients { food = Ingredient { ..food, lasts: none, due: [0; 7] } }
  expect_plain_weeks(kitchen, Settings { ..roomy, weeks: 40, menus: 270, rounds: 2 })
}

test "the weeks are the plain search's in the demo with its fridge lives, from a few menus" {
  expect_plain_weeks(samples.demo(), Settings { ..roomy, menus: 3, rounds: 2 })
}

test "ties go the plain search's way, even if every week is free" {
  var kitchen = samples.any_kitchen(1, 7, 40)
  for edit food in kitchen.ingredients { food.price = 0 }
  expect_plain_weeks(kitchen, Settings { ..roomy, weeks: 100, menus: each(3, 40, 270), rounds: 2 })
}

test "the weeks are the plain search's at any prices" {
  var kitchen = samples.any_kitchen(each(1, 2, 3), 7, 30)
  scale = each(100, 100_000)
  for edit food in kitchen.ingredients { food.price *= scale }
  expect_plain_weeks(kitchen, Settings { ..roomy, menus: 40, waste_weight: 100 })

  // This is too much for the vector scorer.
  kitchen.ingredients.push(Ingredient {
    name: "",
    package: 1,
    price: 100_000_000,
    stock: 1_000_000,
  })

  expect_plain_weeks(kitchen, Settings { ..roomy, menus: 40, waste_weight: 100 })
}
