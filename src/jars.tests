import ./kitchen { Cents, Grams, Menu, PackageGrams }
import ./samples

// Returns how many jars had to be bought.
fn Level.draw(edit self, size: u32, draw: Draw) -> u32 {
  runs_out = u32(@rest < draw.part)
  opened = draw.whole + runs_out
  from_stock = min(opened, @spare)
  @rest = @rest + runs_out * size - draw.part
  @spare -= from_stock
  opened - from_stock
}

fn expect_plain_score(kitchen: Kitchen, weight: WasteWeight, dinners: Menu) {
  jars = Jars.new(kitchen, weight) else panic("these scores are far from overflowing")
  var score = jars.constant, levels = jars.all.map(jar => jar.stock)
  for dinner in dinners {
    cost = jars.costs[dinner]
    var bought = 0
    for draw in jars.every_draw[cost.first_draw..cost.end_draw] {
      jar = jars.all[draw.jar]
      bought += Int(levels[draw.jar].draw(jar.size, draw)) * jar.price
    }

    expect bought <= cost.most
    score += cost.fixed + bought
  }

  expect [score] == scores.pair_scores(kitchen, weight, [dinners], [[]])
}

test "drawing from the jars gives the plain score" (
  seed: u32,
  weight: WasteWeight,
  picks: [u8; 7],
) {
  expect_plain_score(samples.any_kitchen(seed, 7, 9), weight, picks.map(pick => Size(pick % 9)))
}

test "jars give the plain score for amounts and prices of any size, or else aren't made" (
  package: PackageGrams,
  price: Cents,
  stock: Grams,
  amounts: [Grams; 2],
  keeps: Bool,
  weight: WasteWeight,
) {
  kitchen = samples.one_food(Ingredient { name: "", package, price, stock, keeps }, amounts, 7)
  fits = scores.upper_bound(kitchen, weight) < 1 << 52
  expect (Jars.new(kitchen, weight) is not none) == fits
  if fits { expect_plain_score(kitchen, weight, [0, 1, 1, 0, 1, 0, 0]) }
}

test "jars give the plain score for the dearest food that they accept" {
  saffron = Ingredient { name: "", package: 1, price: 100_000_000, stock: each(0, 300_000) }
  expect_plain_score(samples.one_food(saffron, [1_000_000], 7), 100, [0, 0, 0, 0, 0, 0, 0])
  too_dear = Ingredient { ..saffron, stock: 1_000_000 }
  expect Jars.new(samples.one_food(too_dear, [1_000_000], 7), 100) is none
}
