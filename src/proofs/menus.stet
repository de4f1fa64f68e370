// Why no week exists if the quickest dinners don't fit.
part of menus

// These are all the recipes that have nothing excluded.
spec fn are_allowed_dinners(kitchen: Kitchen, dinners: [Dinner]) -> Bool {
  (every dinner in dinners { dinner < kitchen.recipes.size })
    and every dinner, recipe in kitchen.recipes {
      if weeks.has_nothing_excluded(kitchen, recipe) {
        any other in dinners { other == dinner }
      }
    }
}

spec fn is_within(kitchen: Kitchen, dinner: Int, minutes: Int) -> Bool {
  0 <= dinner < kitchen.recipes.size and kitchen.recipes[dinner].minutes <= minutes
}

spec fn Slot.is_right(self, kitchen: Kitchen, dinners: [Dinner]) -> Bool {
  @night < kitchen.nights.size
    and @minutes == kitchen.nights[@night].minutes
    and @fitting == dinners.count(dinner => is_within(kitchen, dinner, @minutes))
}

spec fn Choices.is_whole_week(self, kitchen: Kitchen) -> Bool {
  are_allowed_dinners(kitchen, @dinners) and every j, slot in @slots {
    slot.is_right(kitchen, @dinners) and every i in 0..j {
      @slots[i].minutes <= slot.minutes and @slots[i].night != slot.night
    }
  }
}

// A week has a different dinner for each slot up to this one, and they all fit this one.
proof fn slot_has_enough(choices: Choices, kitchen: Kitchen, week: [Size], rank: Size) {
  require choices.is_whole_week(kitchen),
    weeks.keeps_rules(kitchen, week),
    rank < choices.slots.size
  claim rank < choices.slots[rank].fitting

  minutes = choices.slots[rank].minutes
  quick =
    choices.dinners.filter(dinner => is_within(kitchen, dinner, minutes)).map(dinner => Int(dinner))
  pigeonhole(choices.slots[..rank + 1], slot => Int(week.get(slot.night) else 0), quick)
}
