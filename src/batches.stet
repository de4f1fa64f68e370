// Holds thousands of menus for one half of the week, in a few bytes each.
//
// Menus that are varied from the same parent have all but one dinner in common. Those dinners are
// their *core*, which is stored once and can be scored once. The rest are a menu's *extras*.

// A position in the kitchen's recipes.
pub type Dinner = u32

pub data Batch {
  cores: List<List<Dinner>>,
  core_of: List<u16>,    // for each menu, a position in `cores`
  extra_count: Size,     // how many extras each menu has
  extras: List<Dinner>,  // one menu's after another
}

// Starts a batch of menus that have no dinners in common.
pub fn Batch.new(dinners_in_a_menu: Size) -> Batch {
  Batch { cores: [[]], core_of: [], extra_count: dinners_in_a_menu, extras: [] }
}

pub fn Batch.size(self) -> Size { @core_of.size }

// Returns how many extras a menu has after its first.
pub fn Batch.more_extras(self) -> Size { max(@extra_count - 1, 0) }

// What a menu is, for claims. These are empty wherever the code would panic.
pub spec fn Batch.exact_core(self, menu: Int) -> [Dinner] {
  if 0 <= menu < @core_of.size and @core_of[menu] < @cores.size {
    @cores[@core_of[menu]]
  } else {
    []
  }
}

pub spec fn Batch.exact_extras(self, menu: Int) -> [Dinner] {
  opaque
  (start, end) = (menu * @extra_count, (menu + 1) * @extra_count)
  if 0 <= start <= end <= @extras.size { @extras[start..end] } else { [] }
}

pub spec fn Batch.exact_dinners(self, menu: Int) -> [Dinner] {
  @exact_core(menu) + @exact_extras(menu)
}

pub fn Batch.core(self, menu: Size) -> [Dinner] {
  claim result == @exact_core(menu)

  @cores[@core_of[menu]]
}

pub fn Batch.extras_of(self, menu: Size) -> [Dinner] {
  claim result == @exact_extras(menu) and result.size == @extra_count

  @extras[menu * @extra_count..(menu + 1) * @extra_count]
}

// Returns a menu's dinners, in no particular order.
pub fn Batch.dinners(self, menu: Size) -> List<Size> {
  (@core(menu) + @extras_of(menu)).map(dinner => Size(dinner))
}

pub fn Batch.has(self, menu: Size, dinner: Dinner) -> Bool {
  @core(menu).has(dinner) or @extras_of(menu).has(dinner)
}

pub fn Batch.all(self, menu: Size, test: fn(Dinner) -> Bool) -> Bool {
  @core(menu).all(test) and @extras_of(menu).all(test)
}

// Returns the position of each menu, with those that have the same core together.
pub fn Batch.by_core(self) -> List<u32> {
  var next = List.filled(@cores.size, Size(0)), total: Size = 0
  for core in @core_of { next[core] += 1 }
  for edit count in next { total += replace(edit count, total) }

  var menus = List.filled(@size(), u32(0))
  for menu, core in @core_of {
    menus[next[core]] = u32(menu)
    next[core] += 1
  }

  menus
}
