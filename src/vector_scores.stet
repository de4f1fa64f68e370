// Gives the same scores as `scores.pair_scores`, with one second half in each vector lane.
//
// Take an ingredient whose packages hold P grams. If the second half starts with `have` grams and
// uses `need`, then the ingredient adds this to the first half's purchases:
//
//     packages = max(0, ceil((need - have) / P))
//     score    = packages * price + weight * ceil((have + packages * P - need) * price / P)
//
// Vectors can't divide, so each half is divided by P beforehand, on its own. Write `have * price`
// as `u * P + x`, and `need * price` as `v * P + y`. Then, exactly:
//
//     score = packages * (1 + weight) * price + (weight if x > y) + weight * u - weight * v
//
// The last two parts each depend on one half only. The first two are the `joint_score`.
//
// A first half only touches a few ingredients, and `have` is just the stock for all the others. So
// a pair starts from the second half's score on the stock alone, and corrects it for those few.
import parallel
import ./kitchen { Ingredient, Kitchen, Menu }
import ./ledger
import ./scores { WasteWeight }

// How many second halves are scored at once: four vectors with AVX2.
pub const lanes = 32

// Part of a score, modulo 2^32. Parts may be negative or large, and so are meant to wrap. A whole
// score is still exact, because `Scorer.new` refuses a kitchen where one might not fit.
type Part = u32

// An amount of an ingredient, already divided by the size of its package.
type Divided {
  // The whole packages, shifted left, with the remaining grams in the bits below them. Subtracting
  // two of these and shifting right divides their difference by the package's size.
  packed: i32,
  cents: Int,     // u or v, above
  fraction: i32,  // x or y, above
}

// What the second half starts with, for one ingredient.
type Supply {
  ingredient: u32,
  shift: u32,
  offset: i32,  // This subtracts the packed amount, and makes the shift round up.
  fraction: i32,
  package_score: Part,
}

type FirstHalf { score: Part, supplies: List<Supply> }

// What the second halves need of one ingredient.
type Column { packed: [i32; lanes], fraction: [i32; lanes], joint_on_stock: [Part; lanes] }
type Block { scores_on_stock: [Part; lanes], columns: List<Column> }

// First halves that are ready to be paired.
pub type Scorer { kitchen: Kitchen, weight: WasteWeight, firsts: List<FirstHalf> }

fn remainder_bits(ingredient: Ingredient) -> Int { u32(ingredient.package - 1).bit_width() }

fn spoiling_price(ingredient: Ingredient) -> Int {
  if scores.can_spoil(ingredient) { ingredient.price } else { 0 }
}

fn divide(ingredient: Ingredient, grams: Size) -> Divided {
  if grams == 0 { return Divided { packed: 0, cents: 0, fraction: 0 } }
  size = ingredient.package
  value = grams * spoiling_price(ingredient)
  packed = ((grams / size) << remainder_bits(ingredient)) + grams % size
  Divided { packed: i32(packed), cents: value / size, fraction: i32(value % size) }
}

fn Supply.new(
  position: Size,
  ingredient: Ingredient,
  weight: WasteWeight,
  have: Divided,
) -> Supply {
  shift = remainder_bits(ingredient)
  Supply {
    ingredient: u32(position),
    shift: u32(shift),
    offset: i32((1 << shift) - 1 - have.packed),
    fraction: have.fraction,
    package_score: u32.wrap(ingredient.price + weight * spoiling_price(ingredient)),
  }
}

// `packed` is under 2^23 for four dinners of 1000 kg each, so the sum here is far from wrapping.
inline fn Supply.joint_score(self, weight: Part, packed: i32, fraction: i32) -> Part {
  packages = max(packed +% @offset, 0) >> Int(@shift & 31)
  u32.wrap(packages) *% @package_score +% if @fraction > fraction { weight } else { 0 }
}

fn FirstHalf.new(kitchen: Kitchen, weight: WasteWeight, menu: Menu) -> FirstHalf {
  var score = 0, supplies = List<Supply>()
  for i, grams in kitchen.grams_used(menu) {
    ingredient = kitchen.ingredients[i]
    account = ledger.account(ingredient, grams, 0)
    have = divide(ingredient, account.carried)
    score += scores.spend(ingredient, account) + weight * have.cents
    if account.carried != ingredient.stock { supplies.push(Supply(i, ingredient, weight, have)) }
  }

  FirstHalf { score: u32.wrap(score), supplies }
}

// Lanes that have no menu are left at zero, and their scores are dropped.
fn Block.new(kitchen: Kitchen, weight: WasteWeight, seconds: [Menu]) -> Block {
  used = seconds.map(menu => kitchen.grams_used(menu))
  var block = Block { scores_on_stock: [0; lanes], columns: [] }
  for i, ingredient in kitchen.ingredients {
    stock = Supply(i, ingredient, weight, divide(ingredient, ingredient.stock))
    var column = Column { packed: [0; lanes], fraction: [0; lanes], joint_on_stock: [0; lanes] }
    for lane, grams in used {
      need = divide(ingredient, grams[i])
      joint = stock.joint_score(u32(weight), need.packed, need.fraction)
      column.packed[lane] = need.packed
      column.fraction[lane] = need.fraction
      column.joint_on_stock[lane] = joint
      block.scores_on_stock[lane] +%= joint -% u32.wrap(weight * need.cents)
    }

    block.columns.push(column)
  }

  block
}

// The hot loop. The block's columns stay in the cache while every first half streams past them.
simd fn score_block(firsts: [FirstHalf], block: Block, weight: Part, width: Size) -> List<Int> {
  require width <= lanes

  var out = List<Int>()
  out.reserve(firsts.size * width)
  for first in firsts {
    var sums = [Part(0); lanes]
    for k in 0..lanes { sums[k] = block.scores_on_stock[k] +% first.score }
    for supply in first.supplies {
      column = block.columns[supply.ingredient]
      for k in 0..lanes {
        joint = supply.joint_score(weight, column.packed[k], column.fraction[k])
        sums[k] = sums[k] +% joint -% column.joint_on_stock[k]
      }
    }

    var wide = [0; lanes]
    for k in 0..lanes { wide[k] = Int(sums[k]) }
    out.extend(wide[..width])
  }

  out
}

// Returns none if a score might not fit in a lane, which takes a week of over 42 million.
pub fn Scorer.new(kitchen: Kitchen, weight: WasteWeight, menus: [Menu]) -> Scorer? {
  if scores.upper_bound(kitchen, weight) > u32.max_value() { return none }
  firsts = parallel.map(menus, menu => FirstHalf(kitchen, weight, menu))
  Scorer { kitchen, weight, firsts }
}

// Scores each first half with each of `seconds`. A pair mustn't have more dinners than the week
// has nights.
pub fn Scorer.pair_scores(self, seconds: [Menu]) -> List<Int> {
  require seconds.size <= lanes

  score_block(@firsts, Block(@kitchen, @weight, seconds), u32(@weight), seconds.size)
}
