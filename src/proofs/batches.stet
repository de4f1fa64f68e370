// Why sorting by core gives each menu a place of its own.
part of batches

// How many of the menus before `end` have this core.
spec fn count_with(core_of: [u16], core: Int, end: Int) -> Int {
  claim result >= 0

  if end <= 0 { return 0 }
  count_with(core_of, core, end - 1)
    + if end <= core_of.size and core_of[end - 1] == core { 1 } else { 0 }
}

// How many menus have an earlier core.
spec fn count_below(core_of: [u16], core: Int) -> Int {
  if core <= 0 {
    0
  } else {
    count_below(core_of, core - 1) + count_with(core_of, core - 1, core_of.size)
  }
}

spec fn place_of(core_of: [u16], menu: Int) -> Int {
  core = core_of.get(menu) else 0
  count_below(core_of, core) + count_with(core_of, core, menu)
}

proof fn places_differ(core_of: [u16], a: Int, b: Int) {
  require 0 <= a < b < core_of.size
  claim place_of(core_of, a) != place_of(core_of, b)
}
