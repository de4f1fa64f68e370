// The first dinner uses 400 g of tofu, and the second 300 g of cream. Both are due on Monday.
fn tofu_and_cream() -> Tolls {
  var tolls = Tolls()
  tolls.add(Deadline { dinners: 1, grams: 400, package: 400, price: 220 }, [400, 0, 0, 0, 0, 0, 0])
  tolls.add(Deadline { dinners: 1, grams: 300, package: 200, price: 190 }, [0, 300, 0, 0, 0, 0, 0])
  tolls
}

test "of two foods that are due on the first night, the cheaper is bought again" {
  tolls = tofu_and_cream()
  expect tolls.are_over([20; 7], [30, 30], 219) and not tolls.are_over([20; 7], [30, 30], 220)
}

test "the dearer of two dated foods is bought again if its dinner is too slow for the first night" {
  tolls = tofu_and_cream()
  minutes: [Size; 7] = [20, 45, 0, 0, 0, 0, 0]
  expect tolls.are_over(minutes, [30, 60], 379) and not tolls.are_over(minutes, [30, 60], 380)
}
