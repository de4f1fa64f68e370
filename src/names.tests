test "an ASCII name has the usual key" {
  c = Char(u8(each(0..128)))
  name = each("a{c}Z", "{c}aZ{c}")
  expect name_key(name) == unicode.name_key(name)
}

test "a food's name is taken if it has an earlier one's key, even with another look" {
  (first, second) = ("α\u{345} \u{301}", "αι \u{301}")
  expect name_key(first) == name_key(second) and look(first) != look(second)

  var foods = FoodNames()
  expect foods.add(first)
  expect not foods.add(second)
}
