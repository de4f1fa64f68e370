import random
import ./jars { Jars }
import ./kitchen {
  Cents, Grams, Ingredient, Kitchen, Menu, PackageGrams, Portion, max_cents, max_grams,
}
import ./samples { one_food }
import ./scores { WasteWeight }
import ./terms { largest_lane }

// Keeps every score that it's offered.
type Recorder { highest: Int, second_count: Size, found: List<Int?> }

Recorder is Collector {
  fn limit(self) -> Int { @highest }

  fn offer(edit self, pairing: BasePairing) {
    at = Int(pairing.first) * @second_count + pairing.second
    expect replace(edit @found[at], pairing.base_score) is none
  }

  // Tests aren't proved, so these two are never used.
  spec fn offered(self) -> [BasePairing] { [] }
  spec fn continues(self, _was: Recorder) -> Bool { true }
}

// Returns each pairing's score, or none if it's over the limit, laid out like the plain scores.
fn scores_up_to<T: Lane>(jars: Jars, firsts: Batch, seconds: Batch, limit: Int) -> List<Int?> {
  terms = Terms<T>.new(jars)
  plan = Plan<T>.new(terms, seconds)
  found = List<Int?>.filled(firsts.size() * seconds.size(), none)
  var recorder = Recorder { highest: limit, second_count: seconds.size(), found }
  kitchen = Kitchen { nights: [], ingredients: [], recipes: [] }  // Only proofs read this.
  menus = firsts.by_core()
  for block in menus.chunks(block_size) {
    score_block(
      terms,
      plan,
      firsts,
      block,
      edit recorder,
      proof_only(Truth { kitchen, weight: 0, firsts, seconds }),
    )
  }

  recorder.found
}

fn listed(batch: Batch) -> List<Menu> { List.filled_by(batch.size(), menu => batch.dinners(menu)) }

// Tries each kind of lane that's wide enough, with no limit and with one that only some scores
// meet.
fn expect_plain_scores(kitchen: Kitchen, weight: WasteWeight, firsts: Batch, seconds: Batch) {
  jars = Jars.new(kitchen, weight) else panic("these scores are far from overflowing")
  plain = scores.pair_scores(kitchen, weight, listed(firsts), listed(seconds))
  largest = largest_lane(jars, seconds)
  for limit in [Int(scores.upper_bound(kitchen, weight)), plain.last() else 0] {
    expected = plain.map(score => if score <= limit { score } else { none })
    expect scores_up_to<Int>(jars, firsts, seconds, limit) == expected
    if largest < 1 << 32 {
      expect scores_up_to<u32>(jars, firsts, seconds, limit) == expected
    }

    if largest < 1 << 16 {
      expect scores_up_to<u16>(jars, firsts, seconds, limit) == expected
    }
  }
}

fn batch_of(menus: [List<Dinner>]) -> Batch {
  Batch { ..Batch(menus[0].size), core_of: menus.map(_ => u16(0)), extras: menus.flatten() }
}

fn any_batch(edit rng: random.Rng, count: Size, nights: Size) -> Batch {
  extra_count = rng.between(0, nights)
  Batch {
    cores: List.filled_by(3, _ => List.filled_by(nights - extra_count, _ => Dinner(rng.below(12)))),
    core_of: List.filled_by(count, _ => u16(rng.below(3))),
    extra_count,
    extras: List.filled_by(count * extra_count, _ => Dinner(rng.below(12))),
  }
}

test "every score is the plain version's, in full and partial blocks" (
  seed: u32,
  weight: WasteWeight,
  count: u16,
) {
  var rng = random.new(seed)
  firsts = any_batch(edit rng, block_size + 40 - count % (block_size + 41), 4)
  seconds = any_batch(edit rng, 8, 3)
  expect_plain_scores(samples.any_kitchen(seed, 7, 12), weight, firsts, seconds)
}

test "a core may have more menus than fit in a part" {
  var rng = random.new(each(1..5))
  firsts = any_batch(edit rng, 3, 4)
  expect_plain_scores(samples.any_kitchen(1, 7, 12), 3, firsts, any_batch(edit rng, 1700, 3))
}

test "vector scores are exact for every small amount, stock and package" {
  amounts = List.filled_by(20, grams => Grams(grams))
  menus = batch_of(List.filled_by(20, dinner => [Dinner(dinner)]))
  for package in 1..=9 {
    for stock in 0..=2 * package {
      food = Ingredient { name: "", package, price: 7, stock }
      expect_plain_scores(one_food(food, amounts, 2), 3, menus, menus)
    }
  }
}

test "vector scores are exact for amounts and prices of any size" (
  package: PackageGrams,
  price: Cents,
  stock: Grams,
  amounts: [Grams; 2],
  keeps: Bool,
  weight: WasteWeight,
) {
  kitchen = one_food(Ingredient { name: "", package, price, stock, keeps }, amounts, 7)
  firsts = batch_of([[0, 0, 0, 0], [0, 1, 0, 1], [1, 1, 1, 1]])
  varied = Batch { cores: [[0, 0], [1, 0]], core_of: [0, 1], extra_count: 1, extras: [0, 1] }
  if Jars.new(kitchen, weight) is not none {
    expect_plain_scores(kitchen, weight, firsts, batch_of([[0, 0, 0], [1, 1, 1]]))
    expect_plain_scores(kitchen, weight, firsts, varied)
  }
}

test "vector scores are exact for the largest amounts, in the smallest and largest packages" {
  package = each(1, 2, 3, 0xffff, 0x1_0000, 1 << 19, (1 << 19) + 1, max_grams)
  food = Ingredient { name: "", package, price: 400, stock: each(0, max_grams) }
  firsts = batch_of([[0, 0, 0, 0], [0, 0, 0, 1]])
  expect_plain_scores(one_food(food, [max_grams, 1], 7), 3, firsts, batch_of([
    [0, 0, 0],
    [1, 0, 0],
  ]))
}

test "a sum may use every bit of a lane, and one cent more takes a wider lane" {
  (price, weight, largest) = each(
    (0xffff, 0, 0xffff),
    (0x1_0000, 0, 0x1_0000),
    (50_529_027, 84, 0xffff_ffff),
    (0x400_0000, 63, 0x1_0000_0000),
    (max_cents, 41, 4_200_000_000),
  )

  kitchen = one_food(Ingredient { name: "", package: 1000, price }, [0, 1, 1000], 2)
  menus = batch_of([[0], [1], [2]])
  jars = Jars.new(kitchen, weight) else panic("these scores are far from overflowing")
  expect largest <= largest_lane(jars, menus) <= largest + weight
  expect_plain_scores(kitchen, weight, menus, menus)
}

test "a stock of many packages, or a costly core, takes a wider lane" {
  food = Ingredient {
    name: "",
    package: 1,
    price: 1,
    stock: each(0xfffe, 0xffff, 0x1_0000, 0x1_0001),
  }

  menus = batch_of([[0], [1]])
  expect_plain_scores(one_food(food, [1, 5], 2), 0, menus, menus)

  dear = Ingredient { name: "", package: 10, price: 40_000 }
  varied = Batch { cores: [[1, 1]], core_of: [0], extra_count: 1, extras: [0] }
  var kitchen = one_food(dear, [0, 6], 4)
  kitchen.ingredients.push(dear)
  kitchen.recipes[1].portions.push(Portion { ingredient: 1, grams: 3 })
  expect_plain_scores(kitchen, 0, menus, varied)
}
