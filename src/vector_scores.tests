import random
import ./kitchen { Cents, Grams, PackageGrams, max_cents, max_grams }
import ./samples { one_food }

fn expect_plain_scores(kitchen: Kitchen, weight: WasteWeight, firsts: [Menu], seconds: [Menu]) {
  scorer = Scorer.new(kitchen, weight, firsts) else panic("these scores fit in a lane")
  expect scorer.pair_scores(seconds) == scores.pair_scores(kitchen, weight, firsts, seconds)
}

fn any_menus(edit rng: random.Rng, count: Size, nights: Size) -> List<Menu> {
  List.filled_by(count, _ => List.filled_by(nights, _ => Size(rng.below(12))))
}

test "every score is the plain version's, in full and partial blocks" (
  seed: u32,
  weight: WasteWeight,
  width: u8,
) {
  var rng = random.new(seed)
  firsts = any_menus(edit rng, 6, 4)
  seconds = any_menus(edit rng, lanes - width % (lanes + 1), 3)
  expect_plain_scores(samples.any_kitchen(seed, 7, 12), weight, firsts, seconds)
}

test "every small amount, stock and package" {
  amounts = List.filled_by(20, grams => Grams(grams))
  menus: List<Menu> = List.filled_by(20, dinner => [Size(dinner)])
  for package in 1..=9 {
    for stock in 0..=2 * package {
      food = Ingredient { name: "", package, price: 7, stock }
      expect_plain_scores(one_food(food, amounts, 2), 3, menus, menus)
    }
  }
}

test "amounts and prices of any size are exact, or else refused" (
  package: PackageGrams,
  price: Cents,
  stock: Grams,
  amounts: [Grams; 2],
  keeps: Bool,
  weight: WasteWeight,
) {
  kitchen = one_food(Ingredient { name: "", package, price, stock, keeps }, amounts, 7)
  firsts: List<Menu> = [[0, 0, 0, 0], [0, 1, 0, 1], [1, 1, 1, 1]]
  if scores.upper_bound(kitchen, weight) < 1 << 32 {
    expect_plain_scores(kitchen, weight, firsts, [[0, 0, 0], [1, 1, 1]])
  } else {
    expect Scorer.new(kitchen, weight, firsts) is none
  }
}

test "the largest amounts, in the smallest and largest packages" {
  package = each(1, 2, 3, 1 << 19, (1 << 19) + 1, max_grams)
  food = Ingredient { name: "", package, price: 400, stock: each(0, max_grams) }
  kitchen = one_food(food, [max_grams, 1], 7)
  expect_plain_scores(kitchen, 3, [[0, 0, 0, 0], [0, 0, 0, 1]], [[0, 0, 0], [1, 0, 0]])
}

test "a score may use all 32 bits of a lane, and no more" {
  kitchen = one_food(Ingredient { name: "", package: 1000, price: max_cents }, [1], 2)
  expect scores.pair_scores(kitchen, 41, [[0]], [[0]]) == [4_191_800_000]
  expect_plain_scores(kitchen, 41, [[0]], [[0]])
  expect Scorer.new(kitchen, 43, [[0]]) is none
}
