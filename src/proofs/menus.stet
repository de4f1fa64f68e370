// Why the quickest dinners make a week if any do, and why a batch has the menu that it's asked for.
part of menus

// These are all the recipes that have nothing excluded.
spec fn are_allowed_dinners(kitchen: Kitchen, dinners: [Dinner]) -> Bool {
  (every dinner in dinners { dinner < kitchen.recipes.size })
    and every dinner, recipe in kitchen.recipes {
      if weeks.has_nothing_excluded(kitchen, recipe) {
        any other in dinners { other == dinner }
      }
    }
}

spec fn are_quickest_first(kitchen: Kitchen, dinners: [Dinner]) -> Bool {
  (every dinner in dinners {
    dinner < kitchen.recipes.size and weeks.has_nothing_excluded(kitchen, kitchen.recipes[dinner])
  })
    and dinners.all_distinct(dinner => dinner)
    and every j, later in dinners {
      every i in 0..j {
        kitchen.recipes[dinners[i]].minutes <= kitchen.recipes[later].minutes
      }
    }
}

spec fn is_within(kitchen: Kitchen, dinner: Int, minutes: Int) -> Bool {
  0 <= dinner < kitchen.recipes.size and kitchen.recipes[dinner].minutes <= minutes
}

spec fn Slot.is_right(self, kitchen: Kitchen, dinners: [Dinner]) -> Bool {
  @position < kitchen.dinner_count()
    and @minutes == kitchen.cooking_times()[@position]
    and @fitting == dinners.count(dinner => is_within(kitchen, dinner, @minutes))
}

spec fn Choices.is_whole_week(self, kitchen: Kitchen) -> Bool {
  @slots.size == kitchen.dinner_count()
    and are_quickest_first(kitchen, @dinners)
    and are_allowed_dinners(kitchen, @dinners)
    and every j, slot in @slots {
      slot.is_right(kitchen, @dinners) and every i in 0..j {
        @slots[i].minutes <= slot.minutes and @slots[i].position != slot.position
      }
    }
}

// A week has a different dinner for each slot up to this one, and they all fit this one.
proof fn slot_has_enough(choices: Choices, kitchen: Kitchen, week: [Size], rank: Size) {
  require choices.is_whole_week(kitchen),
    weeks.keeps_rules(kitchen, week),
    rank < choices.slots.size
  claim rank < choices.slots[rank].fitting

  minutes = choices.slots[rank].minutes
  quick =
    choices.dinners.filter(dinner => is_within(kitchen, dinner, minutes)).map(dinner => Int(dinner))
  pigeonhole(choices.slots[..rank + 1], slot => Int(week.get(slot.position) else 0), quick)
}

spec fn Choices.is_quickest(self, menu: [Size]) -> Bool {
  menu.size == @slots.size <= @dinners.size and every rank, slot in @slots {
    rank < slot.fitting and slot.position < menu.size and menu[slot.position] == @dinners[rank]
  }
}

proof fn fitting_are_first(kitchen: Kitchen, dinners: [Dinner], minutes: Int, rank: Size) {
  require are_quickest_first(kitchen, dinners),
    rank < dinners.count(dinner => is_within(kitchen, dinner, minutes))
  claim rank < dinners.size and is_within(kitchen, dinners[rank], minutes)
}

proof fn quickest_keeps_rules(choices: Choices, kitchen: Kitchen, week: [Size]) {
  require choices.is_whole_week(kitchen), choices.is_quickest(week)
  claim weeks.keeps_rules(kitchen, week)

  pigeonhole_in_range(choices.slots, slot => Int(slot.position), 0, week.size)
  prove every rank, slot in choices.slots {
    is_within(kitchen, choices.dinners[rank], slot.minutes)
  } by {
    fitting_are_first(kitchen, choices.dinners, slot.minutes, rank)
  }

  prove every position in 0..week.size {
    every earlier in 0..position { week[earlier] != week[position] }
  }
}

spec fn Choices.are_dinners(self, ranks: Ranks, dinners: [Dinner]) -> Bool {
  dinners.size == @slots.size <= max_slots
    and every i, dinner in dinners { @dinners.get(ranks[i]) == dinner }
}

// `extras` has the dinners of these menus, one after another.
spec fn Choices.have_dinners(self, found: [Ranks], extras: [Dinner]) -> Bool {
  every at, ranks in found {
    extras.slice(at * @slots.size, (at + 1) * @slots.size) is some(dinners)
      and @are_dinners(ranks, dinners)
  }
}
