// Holds thousands of menus for one half of the week, in a few bytes each.
//
// Menus that are varied from the same parent have all but one dinner in common. Those dinners are
// their *core*, which is stored once and can be scored once. The rest are a menu's *extras*.

part proofs/batches

// A position in the kitchen's recipes.
pub type Dinner = u32

pub data Batch {
  cores: List<List<Dinner>>,
  core_of: List<u16>,    // for each menu, a position in `cores`
  extra_count: Size,     // how many extras each menu has
  extras: List<Dinner>,  // one menu's after another
}

// Starts a batch of menus that have no dinners in common.
pub fn Batch.new(dinners_in_a_menu: Size) -> Batch {
  Batch { cores: [[]], core_of: [], extra_count: dinners_in_a_menu, extras: [] }
}

pub fn Batch.size(self) -> Size { @core_of.size }

// Returns how many extras a menu has after its first.
pub fn Batch.more_extras(self) -> Size { max(@extra_count - 1, 0) }

// What a menu is, for claims. These are empty wherever the code would panic.
pub spec fn Batch.exact_core(self, menu: Int) -> [Dinner] {
  if 0 <= menu < @core_of.size and @core_of[menu] < @cores.size {
    @cores[@core_of[menu]]
  } else {
    []
  }
}

pub spec fn Batch.exact_extras(self, menu: Int) -> [Dinner] {
  opaque
  (start, end) = (menu * @extra_count, (menu + 1) * @extra_count)
  if 0 <= start <= end <= @extras.size { @extras[start..end] } else { [] }
}

pub spec fn Batch.exact_dinners(self, menu: Int) -> [Dinner] {
  @exact_core(menu) + @exact_extras(menu)
}

pub fn Batch.core(self, menu: Size) -> [Dinner] {
  claim result == @exact_core(menu)

  @cores[@core_of[menu]]
}

pub fn Batch.extras_of(self, menu: Size) -> [Dinner] {
  claim result == @exact_extras(menu) and result.size == @extra_count

  @extras[menu * @extra_count..(menu + 1) * @extra_count]
}

// Returns a menu's dinners, in no particular order.
pub fn Batch.dinners(self, menu: Size) -> List<Size> {
  claim result == @exact_dinners(menu).map(dinner => Size(dinner))

  (@core(menu) + @extras_of(menu)).map(dinner => Size(dinner))
}

// The same, but it adds them to a list.
pub inline fn Batch.add_dinners(self, menu: Size, edit dinners: List<Size>) {
  claim dinners == old dinners + @exact_dinners(menu).map(dinner => Size(dinner))

  for dinner in @core(menu) { dinners.push(dinner) }
  for dinner in @extras_of(menu) { dinners.push(dinner) }
}

pub fn Batch.has(self, menu: Size, dinner: Dinner) -> Bool {
  @core(menu).has(dinner) or @extras_of(menu).has(dinner)
}

pub fn Batch.all(self, menu: Size, test: fn(Dinner) -> Bool) -> Bool {
  @core(menu).all(test) and @extras_of(menu).all(test)
}

pub spec fn Batch.have_one_core(self, menus: [u32]) -> Bool {
  menus.size > 0 and every menu in menus {
    menu < @core_of.size and menus[0] < @core_of.size and @core_of[menu] == @core_of[menus[0]]
  }
}

// Returns where the run of menus ends that have the same core as `menus[start]`.
pub inline fn Batch.end_of_core(self, menus: [u32], start: Size) -> Size {
  claim start < result <= menus.size and @have_one_core(menus[start..result])

  core = @core_of[menus[start]]
  var end = start + 1
  while end < menus.size and @core_of[menus[end]] == core { end += 1 }

  end
}

// Returns the position of each menu, with those that have the same core together.
pub fn Batch.by_core(self) -> List<u32> {
  claim result.size == @size() and every menu in 0..@size() { result.any(each => each == menu) }

  var next = List.filled(@cores.size, Size(0)), total: Size = 0
  for core in @core_of { next[core] += 1 }

  for core, edit count in next {
    invariant total == count_below(@core_of, core)
    invariant every c in 0..next.size {
      next[c] == if c < core { count_below(@core_of, c) } else { count_with(@core_of, c, @size()) }
    }

    total += replace(edit count, total)
  }

  var menus = List.filled(@size(), u32(0))
  for menu, core in @core_of {
    invariant every c, place in next {
      place == count_below(@core_of, c) + count_with(@core_of, c, menu)
    }

    invariant every earlier in 0..menu {
      menus.get(place_of(@core_of, earlier)) is some(each) and each == earlier
    }

    prove every earlier in 0..menu { place_of(@core_of, earlier) != place_of(@core_of, menu) } by {
      places_differ(@core_of, earlier, menu)
    }

    menus[next[core]] = u32(menu)
    next[core] += 1
  }

  menus
}
