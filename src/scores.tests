import ./samples { pasta, slaw, soup }

test "a score is the spend plus the weighted value of what spoils" {
  // Pasta and soup buy cream and pasta, and only leave pasta, which keeps.
  // Pasta and slaw also buy a cabbage, and leave 800 g of it and 100 g of cream.
  // Slaw and soup buy a cabbage and cream, and leave 400 g and 200 g of them.
  expect pair_scores(samples.small(), 3, [[pasta]], [[soup], [slaw]]) == [340, 520 + 3 * (160 + 80)]
  expect pair_scores(samples.small(), 10, [[slaw]], [[soup]]) == [420 + 10 * (80 + 160)]
}

test "stock that no dinner uses spoils too, rounded up to a cent" {
  var kitchen = samples.small()
  kitchen.ingredients[1].stock = 401
  expect pair_scores(kitchen, 1, [[]], [[]]) == [81]
}

test "a week scores the same however it's split, and stays within the bound" (
  seed: u32,
  weight: WasteWeight,
  picks: [u8; 7],
) {
  kitchen = samples.any_kitchen(seed, 7, 5)
  dinners: Menu = picks.map(pick => Size(pick % 5))
  whole = pair_scores(kitchen, weight, [dinners], [[]])
  expect pair_scores(kitchen, weight, [copy dinners[..4]], [copy dinners[4..]]) == whole
  expect 0 <= whole[0] <= upper_bound(kitchen, weight)
}

test "the upper bound holds for a recipe that lists an ingredient twice, and for a large stock" {
  food = Ingredient { name: "", package: 10, price: 100, stock: each(0, 1000) }
  var kitchen = samples.one_food(food, [11, 0], 2)
  kitchen.recipes[0].portions.push(kitchen.recipes[0].portions[0])
  expect upper_bound(kitchen, 3) == 5 * 100 + 3 * max(food.stock, 10) * 10
  expect pair_scores(kitchen, 3, [[0], [1]], [[0], [1]])
    .all(score => score <= upper_bound(kitchen, 3))
}
