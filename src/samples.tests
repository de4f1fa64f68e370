// Kitchens for the tests of several modules.
import random
import ./kitchen { Grams, Ingredient, Kitchen, Menu, Night, Portion, Recipe }
import ./kitchen_file

// The soup and the pasta share a tub of cream exactly, and the soup finishes the cabbage.
pub const small_text = """
  [nights]
  Monday: 20 min
  Tuesday: 45 min

  [ingredients]
  cream: 300 g for 2.40
  cabbage: 900 g for 1.80
  pasta: 500 g for 1.00, keeps
  peanuts: 200 g for 0.50

  [pantry]
  cabbage: 400 g
  peanuts: 100 g

  [exclude]
  peanuts

  [recipe Cabbage soup: 40 min]
  cabbage: 400 g
  cream: 100 g

  [recipe Creamy pasta: 20 min]
  pasta: 400 g
  cream: 200 g

  [recipe Slaw: 10 min]
  cabbage: 500 g

  [recipe Peanut noodles: 10 min]
  pasta: 300 g
  peanuts: 100 g
  """

pub const soup = 0
pub const pasta = 1
pub const slaw = 2
pub const noodles = 3

pub fn small() -> Kitchen {
  (kitchen_file.parse(small_text).kitchen) catch e {
    panic("line {e.number} of the sample is wrong")
  }
}

pub const demo_bytes: [u8] = embed "../demo/kitchen.txt"

pub fn demo() -> Kitchen {
  (kitchen_file.parse(demo_bytes.utf8_lossy()).kitchen) catch e {
    panic("line {e.number} of the demo is wrong")
  }
}

// Round amounts make packages come out even, and the others land on either side of that.
fn any_grams(edit rng: random.Rng) -> Int {
  match rng.below(4) {
    0 => rng.below(4)
    1 => rng.below(1500)
    2 => 64 * rng.between(1, 8) + rng.between(-1, 1)
    else => 50 * rng.below(10)
  }
}

fn any_ingredient(edit rng: random.Rng, name: Text) -> Ingredient {
  Ingredient {
    name,
    package: max(1, any_grams(edit rng)),
    price: if rng.chance(0.1) { 0 } else { rng.below(900) },
    stock: if rng.chance(0.5) { 0 } else { any_grams(edit rng) },
    keeps: rng.chance(0.3),
    is_excluded: rng.chance(0.05),
  }
}

// Makes a kitchen with few ingredients and few cooking times, so that they often overlap or tie.
pub fn any_kitchen(seed: u32, night_count: Size, recipe_count: Size) -> Kitchen {
  var rng = random.new(seed)
  ingredients = List.filled_by(rng.between(1, 10), i => any_ingredient(edit rng, "food {i}"))
  nights =
    List.filled_by(night_count, i => Night { name: "night {i}", minutes: 10 * rng.between(2, 6) })
  recipes = List.filled_by(recipe_count, i => {
    portions = List.filled_by(rng.between(1, 4), _ => {
      Portion { ingredient: rng.below(ingredients.size), grams: any_grams(edit rng) }
    })

    Recipe { name: "dinner {i}", minutes: 10 * rng.between(1, 5), portions }
  })

  Kitchen { nights, ingredients, recipes }
}

// Puts nights out before, among or after the kitchen's nights, if its week has room for them.
pub fn with_nights_out(take kitchen: Kitchen, seed: u32) -> Kitchen {
  var rng = random.new(~seed)
  room = 7 - kitchen.nights.size
  for i in 0..rng.between(min(room, 1), room) {
    night = Night { name: "outing {i}", minutes: none }
    kitchen.nights.insert(rng.between(0, kitchen.nights.size), night)
  }

  kitchen
}

// A kitchen with one ingredient, and a recipe for each of these amounts of it.
pub fn one_food(food: Ingredient, amounts: [Grams], nights: Size) -> Kitchen {
  Kitchen {
    nights: List.filled(nights, Night { name: "", minutes: 0 }),
    ingredients: [food],
    recipes: amounts.map(grams => {
      Recipe { name: "", minutes: 0, portions: [Portion { ingredient: 0, grams }] }
    }),
  }
}

// Lists every menu for these nights, in every order, by trying each recipe on each night.
pub fn every_menu(kitchen: Kitchen, nights: [Night]) -> List<Menu> {
  night = nights.last() else return [[]]
  minutes = night.minutes else return every_menu(kitchen, nights[..nights.size - 1])
  var menus = List<Menu>()
  for earlier in every_menu(kitchen, nights[..nights.size - 1]) {
    for dinner, recipe in kitchen.recipes {
      if recipe.minutes > minutes or earlier.has(dinner) { continue }
      if recipe.portions.any(each => kitchen.ingredients[each.ingredient].is_excluded) { continue }
      var menu = copy earlier
      menu.push(dinner)
      menus.push(menu)
    }
  }

  menus
}
