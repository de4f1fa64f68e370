// The rules for food that goes off, in NOTES.md's words. This keeps a date for every package, and
// shares nothing with fridge.stet.
import random
import ./kitchen { Grams, Ingredient, Kitchen }

pub data PantryLine { grams: Grams, use_by: Size? = none }

// Food that has one last night.
type Lot { grams: Int, last_night: Int, is_open: Bool }

const no_last_night = 1000

// For each night, the packages that are bought and the grams that are thrown out afterwards.
pub data Diary { bought: List<Int>, thrown: List<Int>, left: Int }

fn Lot.open(edit self, food: Ingredient, night: Int) {
  if not @is_open and food.lasts is some(days) { @last_night = min(@last_night, night + days) }
  @is_open = true
}

// `food` gives only the package and the life, and `used` has the grams for each night.
pub fn plain_diary(food: Ingredient, pantry: [PantryLine], used: [Size]) -> Diary {
  var lots = List<Lot>(), diary = Diary { bought: [], thrown: [], left: 0 }
  sealed = Lot { grams: food.package, last_night: no_last_night, is_open: false }
  for line in pantry {
    dated = Lot { ..sealed, last_night: line.use_by else no_last_night }
    lots.grow_by(line.grams / food.package, dated)
    var rest = Lot { ..dated, grams: line.grams % food.package }
    rest.open(food, 0)
    lots.push(rest)
  }

  for night, grams in used {
    var needed: Int = grams, bought = 0
    while needed > 0 {
      lots.retain(lot => lot.grams > 0)
      if lots.is_empty() {
        lots.push(sealed)
        bought += 1
      }

      edit lot = lots.min_by(each => (each.last_night, not each.is_open)) else panic("there's food")
      expect night <= lot.last_night
      lot.open(food, night)
      taken = min(needed, lot.grams)
      lot.grams -= taken
      needed -= taken
    }

    diary.bought.push(bought)
    if night == used.size - 1 { break }
    diary.thrown.push(lots.sum(lot => if lot.last_night == night { lot.grams } else { 0 }))
    lots.retain(lot => lot.last_night != night)
  }

  diary.left = lots.sum(lot => lot.grams)
  diary
}

// Gives the food a random life and a new stock, and returns the pantry's lines.
pub fn restock(edit food: Ingredient, nights: Size, edit rng: random.Rng) -> List<PantryLine> {
  food = Ingredient { ..food, stock: 0, due: [0; 7], lasts: none }
  if not food.keeps and rng.chance(0.8) { food.lasts = rng.below(rng.between(1, 9)) }
  pantry = List.filled_by(rng.below(rng.between(1, 6)), _ => {
    use_by: Size? = if food.keeps or rng.chance(0.4) { none } else { rng.below(nights) }
    PantryLine {
      grams: rng.below(3) * food.package + rng.below(2) * rng.below(food.package),
      use_by,
    }
  })

  for line in pantry { food.add_stock(line.grams, line.use_by) }
  pantry
}

// A kitchen whose food goes off, with the pantry's lines for each of its ingredients.
pub data Household { kitchen: Kitchen, pantries: List<List<PantryLine>> }

pub fn Household.new(take kitchen: Kitchen, seed: u32) -> Household {
  var rng = random.new(seed), pantries = List<List<PantryLine>>()
  nights = kitchen.nights.size
  for edit food in kitchen.ingredients { pantries.push(restock(edit food, nights, edit rng)) }
  Household { kitchen, pantries }
}

pub fn Household.diary(self, dinners: [Size], i: Size) -> Diary {
  var used = dinners.map(dinner => {
    Size(@kitchen.recipes[dinner].portions.sum(each => if each.ingredient == i {
      each.grams
    } else {
      0
    }))
  })

  for at, night in @kitchen.nights {
    if night.minutes is none { used.insert(at, 0) }
  }

  plain_diary(@kitchen.ingredients[i], @pantries[i], used)
}

pub fn Household.score(self, weight: Int, dinners: [Size]) -> Int {
  var score = 0
  for i, food in @kitchen.ingredients {
    diary = @diary(dinners, i)
    score += diary.bought.sum() * food.price
    if food.keeps or food.is_excluded { continue }
    score += weight * ((diary.thrown.sum() + diary.left) * food.price).ceil_div(food.package)
  }

  score
}
