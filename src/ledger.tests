import ./kitchen { Portion, Recipe }

const cream = Ingredient { name: "cream", package: 300, price: 240 }

test "the second half finishes a tub that the first one opened" {
  expect account(cream, 100, 200)
    == Account { first_packages: 1, second_packages: 0, used: 300, carried: 200, left: 0 }
}

test "one gram too many takes another package" {
  expect account(cream, 100, 201)
    == Account { first_packages: 1, second_packages: 1, used: 301, carried: 200, left: 299 }
}

test "stock is used before anything is bought" {
  expect account(Ingredient { ..cream, stock: 700 }, 650, 400)
    == Account { first_packages: 0, second_packages: 2, used: 1050, carried: 50, left: 250 }
}

test "each ingredient is added up over the dinners of each half" {
  soup = Recipe { name: "soup", minutes: 20, portions: [Portion { ingredient: 1, grams: 250 }] }
  rice = Ingredient { name: "rice", package: 1000, price: 200, stock: 40 }
  kitchen = Kitchen { nights: [], ingredients: [rice, cream], recipes: [soup, soup, soup] }
  expect accounts(kitchen, [0, 1], [2]) == [
    Account { first_packages: 0, second_packages: 0, used: 0, carried: 40, left: 40 },
    Account { first_packages: 2, second_packages: 1, used: 750, carried: 100, left: 150 },
  ]
}
