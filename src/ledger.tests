import ./kitchen { Night, Portion, Recipe }
import ./plain_fridge { Household }
import ./samples

const cream = Ingredient { name: "cream", package: 300, price: 240 }

test "the second half finishes a tub that the first one opened" {
  expect account(cream, 100, 200)
    == Account { first_packages: 1, second_packages: 0, used: 300, carried: 200, left: 0 }
}

test "one gram too many takes another package" {
  expect account(cream, 100, 201)
    == Account { first_packages: 1, second_packages: 1, used: 301, carried: 200, left: 299 }
}

test "stock is used before anything is bought" {
  expect account(Ingredient { ..cream, stock: 700 }, 650, 400)
    == Account { first_packages: 0, second_packages: 2, used: 1050, carried: 50, left: 250 }
}

test "each ingredient is added up over the dinners of each half" {
  soup = Recipe { name: "soup", minutes: 20, portions: [Portion { ingredient: 1, grams: 250 }] }
  rice = Ingredient { name: "rice", package: 1000, price: 200, stock: 40 }
  nights = List.filled(3, Night { name: "", minutes: 20 })
  kitchen = Kitchen { nights, ingredients: [rice, cream], recipes: [soup, soup, soup] }
  expect accounts(kitchen, [0, 1, 2]) == [
    Account { first_packages: 0, second_packages: 0, used: 0, carried: 40, left: 40 },
    Account { first_packages: 2, second_packages: 1, used: 750, carried: 100, left: 150 },
  ]
}

test "a package is bought for the half that opens it, even if the last one was thrown out" {
  expect aging_account(Ingredient { ..cream, lasts: 1 }, [100, 0, 0, 100], 2) == Account {
    first_packages: 1,
    second_packages: 1,
    used: 200,
    carried: 0,
    left: 200,
    thrown: [0, 200, 0],
  }
}

test "the accounts are those of a family that dates each package" (seed: u32, nights: u8) {
  count = 1 + nights % 7
  kitchen = samples.any_kitchen(seed, count, count)
  house = Household(each(kitchen, samples.with_nights_out(kitchen, seed)), seed)
  dinners = List.filled_by(count, dinner => Size(dinner))
  listed = house.kitchen.nights
  home = List.filled_by(listed.size, night => night).filter(night => not listed[night].is_out())
  half = home[(count - 1) / 2] + 1  // how many nights there are up to the first half's last dinner
  for i, found in accounts(house.kitchen, dinners) {
    diary = house.diary(dinners, i)
    expect found.first_packages == diary.bought[..half].sum()
    expect found.second_packages == diary.bought[half..].sum() and found.left == diary.left
    expect diary.thrown == List.filled_by(listed.size - 1, night => found.thrown.get(night) else 0)
  }
}
