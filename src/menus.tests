import ./plain_search { PlainChoices }
import ./samples { pasta, slaw }

fn Choices.listed(self, batch: Batch) -> List<Menu> {
  List.filled_by(batch.size(), menu => @arrange(batch.dinners(menu)))
}

test "the quickest dinner goes on the tightest night" {
  var kitchen = samples.small()
  kitchen.nights.reverse()
  expect Choices(kitchen, 0, 2).quickest() == [pasta, slaw]
}

test "if no menu exists, the failure says which nights are short of dinners" {
  var kitchen = samples.small()
  for edit night in kitchen.nights { night.minutes = 19 }
  expect Choices(kitchen, 0, 2).quickest() fails TooFewDinners {
    minutes: 19,
    nights: 2,
    dinners: 1,
  }
}

test "generated menus are valid and different, and none is missed if there's room" (
  seed: u32,
  nights: u8,
  recipes: u8,
  count: u8,
) {
  kitchen = samples.any_kitchen(seed, 1 + nights % 5, recipes % 9)
  valid = Set.of(samples.every_menu(kitchen, kitchen.nights[1..]))
  set_count = Set.of(valid.map(menu => menu.sorted())).size
  choices = Choices(kitchen, 1, kitchen.nights.size)

  var rng = random.new(seed)
  generated = choices.listed(choices.generate(count % 80, none, edit rng))
  expect generated.all(menu => valid.has(menu))
  expect generated.size == min(count % 80, set_count)
  expect Set.of(generated.map(menu => menu.sorted())).size == generated.size

  if valid.is_empty() {
    expect choices.quickest() fails TooFewDinners { .. }
  } else {
    expect valid.has(choices.quickest())
  }
}

test "variations are valid, and change at most one dinner" (seed: u32, nights: u8, count: u8) {
  kitchen = samples.any_kitchen(seed, nights % 5, 8)
  valid = Set.of(samples.every_menu(kitchen, kitchen.nights))
  if valid.is_empty() { return }
  choices = Choices(kitchen, 0, kitchen.nights.size)
  parent = choices.quickest()

  var rng = random.new(seed)
  varied = choices.listed(choices.vary([parent], 1 + count % 30, edit rng))
  expect varied[0] == parent and varied.size <= 1 + count % 30
  expect varied.all(menu => valid.has(menu) and menu.count(dinner => not parent.has(dinner)) <= 1)
  expect Set.of(varied.map(menu => menu.sorted())).size == varied.size
}

test "generated and varied menus are the plain version's, from the same random numbers" (
  seed: u32,
  nights: u8,
  recipes: u8,
  count: u8,
  picks: List<u8>,
) {
  kitchen = samples.any_kitchen(seed, 4 - nights % 5, 24 - recipes % 24)
  choices = Choices(kitchen, 0, kitchen.nights.size)
  plain = PlainChoices(kitchen, 0, kitchen.nights.size)
  wanted = 256 - Int(count)

  var rng = random.new(seed), plain_rng = random.new(seed)
  generated = plain.generate(wanted, edit plain_rng)
  expect choices.listed(choices.generate(wanted, none, edit rng)) == generated
  if generated.is_empty() { return }

  // The parents may repeat, and may outnumber the menus that are wanted.
  parents = generated.first_items(1) + picks.map(pick => generated[pick % generated.size])
  for size in [wanted, 1 + wanted % 8] {
    expect choices.listed(choices.vary(parents, size, edit rng))
      == plain.vary(parents, size, edit plain_rng)
  }

  expect rng.next() == plain_rng.next()
}
