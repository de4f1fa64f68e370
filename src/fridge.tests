import random
import ./plain_fridge { PantryLine, plain_diary, restock }

const cream = Ingredient { name: "cream", package: 300, price: 190, lasts: 2 }

fn stocked(pantry: [PantryLine]) -> Ingredient {
  var food = copy cream
  for line in pantry { food.add_stock(line.grams, line.use_by) }
  food
}

test "a package that's opened on Monday is good through Wednesday" {
  expect thrown_out(cream, [100, 0, 150, 100, 0]) == [0, 0, 50, 0]
}

test "what remains after the final night is left, and not thrown out" {
  expect thrown_out(cream, [100, 0, 0]) == [0, 0]
}

test "a sealed package doesn't age, but two halves don't make one" {
  used: List<Size> = [0, 0, 0, 100, 0, 0, 0]
  expect thrown_out(stocked([PantryLine { grams: 300 }]), used) == [0, 0, 0, 0, 0, 200]
  expect thrown_out(stocked([PantryLine { grams: 150 }; 2]), used) == [0, 0, 300, 0, 0, 200]
}

test "a sealed package is used before an open one that has longer" {
  food = stocked([PantryLine { grams: 200 }, PantryLine { grams: 300, use_by: 1 }])
  expect thrown_out(food, [100, 0, 50, 0]) == [0, 200, 150]
}

test "opening a package brings its last night closer, and never puts it off" {
  expect thrown_out(stocked([PantryLine { grams: 600, use_by: 3 }]), [100, 0, 0, 100, 0])
    == [0, 0, 200, 200]
}

test "the queue throws out just what the dated packages do" (seed: u32) {
  var rng = random.new(seed)
  for _ in 0..50 {
    var food = Ingredient { ..cream, package: rng.between(1, 8) }
    used = List.filled_by(rng.between(1, 7), _ => Size(rng.below(2) * rng.below(12)))
    pantry = restock(edit food, used.size, edit rng)
    expect thrown_out(food, used) == plain_diary(food, pantry, used).thrown
  }
}
