// Proposes menus for part of the week.
//
// A dinner that fits one night fits every night that has more time. So a set of dinners fits a set
// of nights exactly if it does with the quickest on the tightest night, the next quickest on the
// next tightest, and so on. Menus are made in that order, so that each set of dinners has one menu.
import random
import ./batches { Batch, Dinner }
import ./kitchen { Kitchen, Menu }
import ./weeks

// No week exists: `nights` nights have at most `minutes`, and only `dinners` are that quick.
pub data TooFewDinners { minutes: Size, nights: Size, dinners: Size }

// The dinners that a run of nights can choose from.
pub type Choices {
  dinners: List<Dinner>,  // the allowed recipes, quickest first
  rank_of: List<Rank>,    // for each of the kitchen's recipes
  slots: List<Slot>,      // the nights, tightest first
}

// A night, which has time for the first `fitting` of the dinners. `night` is its place in a menu.
type Slot { night: Size, minutes: Size, fitting: Size }

// A position in `Choices.dinners`.
type Rank = u32
const no_rank = u32.max_value()

// A rank for each slot of a half week, in rising order, and then `no_rank` in any spare places.
type Ranks = [Rank; 4]

// Covers the kitchen's nights from `start` up to but not including `end`.
pub fn Choices.new(kitchen: Kitchen, start: Size, end: Size) -> Choices {
  dinners = List
    .filled_by(kitchen.recipes.size, dinner => Dinner(dinner))
    .filter(dinner => weeks.is_allowed(kitchen, kitchen.recipes[dinner]))
    .sorted_by(dinner => kitchen.recipes[dinner].minutes)

  var rank_of = List.filled(kitchen.recipes.size, no_rank)
  for rank, dinner in dinners { rank_of[dinner] = Rank(rank) }

  var slots = List<Slot>()
  for night in start..end {
    fitting = dinners.count(dinner => weeks.fits(kitchen, dinner, night))
    slots.push(Slot { night: night - start, minutes: kitchen.nights[night].minutes, fitting })
  }

  Choices { dinners, rank_of, slots: slots.sorted_by(slot => slot.minutes) }
}

// Puts each of these dinners on its night.
pub fn Choices.arrange(self, dinners: [Size]) -> Menu {
  var menu = List.filled(@slots.size, Size(0))
  for i, dinner in dinners.sorted_by(each => @rank_of[each]) { menu[@slots[i].night] = dinner }
  menu
}

// Returns the menu of the quickest dinners. If that doesn't fit the nights, then no menu does.
pub fn Choices.quickest(self) -> Menu {
  for rank, slot in @slots {
    if rank >= slot.fitting {
      nights = @slots.count(other => other.minutes <= slot.minutes)
      fail TooFewDinners { minutes: slot.minutes, nights, dinners: slot.fitting }
    }
  }

  @arrange(@dinners[..@slots.size].map(dinner => Size(dinner)))
}

// These two run for every random draw, so they're written to need no branches.
inline fn in_order(ranks: Ranks) -> Ranks {
  (a, b) = (min(ranks[0], ranks[1]), max(ranks[0], ranks[1]))
  (c, d) = (min(ranks[2], ranks[3]), max(ranks[2], ranks[3]))
  (middle, other_middle) = (max(a, c), min(b, d))
  [min(a, c), min(middle, other_middle), max(middle, other_middle), max(b, d)]
}

inline fn has_rank(ranks: Ranks, rank: Rank) -> Bool {
  (ranks[0] == rank) | (ranks[1] == rank) | (ranks[2] == rank) | (ranks[3] == rank)
}

fn replaced(ranks: Ranks, at: Size, rank: Rank) -> Ranks {
  var changed = ranks
  changed[at] = rank
  in_order(changed)
}

fn Choices.ranks(self, menu: [Size]) -> Ranks {
  var ranks = [no_rank; 4]
  for i, dinner in menu { ranks[i] = @rank_of[dinner] }
  in_order(ranks)
}

// Returns how many menus exist, or `limit` if that's fewer.
fn Choices.menu_count(self, limit: Size) -> Size {
  // `below[n]` counts the ways to fill the slots so far from the first n dinners.
  var below = List.filled(@dinners.size + 1, Size(1))
  for slot in @slots {
    var total: Size = 0
    for rank, edit ways in below {
      before = replace(edit ways, total)
      if rank < slot.fitting { total = min(total + before, limit) }
    }
  }

  below[@dinners.size]
}

// Adds each way of completing the first `filled` of `ranks` to `found`.
fn Choices.list_ranks(self, edit ranks: Ranks, filled: Size, edit found: List<Ranks>) {
  if filled == @slots.size {
    found.push(ranks)
    return
  }

  lowest = if filled == 0 { 0 } else { Int(ranks[filled - 1]) + 1 }
  for rank in lowest..@slots[filled].fitting {
    ranks[filled] = Rank(rank)
    @list_ranks(edit ranks, filled + 1, edit found)
  }
}

// This only ends if some menu exists.
inline fn Choices.random_ranks(self, edit rng: random.Rng) -> Ranks {
  var ranks = [no_rank; 4]
  for i in 0..4 {
    if i >= @slots.size { continue }
    var rank = Rank(rng.below(@slots[i].fitting))
    while has_rank(ranks, rank) { rank = Rank(rng.below(@slots[i].fitting)) }
    ranks[i] = rank
  }

  in_order(ranks)
}

inline fn hash(ranks: Ranks) -> Int {
  var mixed: u64 = 0
  for rank in ranks { mixed = (mixed +% u64(rank)) *% 0x9e37_79b9_7f4a_7c15 }
  Int(mixed >> 32)
}

// Draws `count` different menus. This only ends if so many exist.
fn Choices.draw(self, count: Size, edit rng: random.Rng) -> List<Ranks> {
  // A hash table with linear probing. Each entry is 0, or one more than a position in `drawn`.
  var entries = List.filled(2 << count.bit_width(), u32(0)), drawn = List<Ranks>()
  drawn.reserve(count)
  mask = entries.size - 1
  while drawn.size < count {
    ranks = @random_ranks(edit rng)
    var at = hash(ranks) & mask
    while entries[at] != 0 and drawn[entries[at] - 1] != ranks { at = (at + 1) & mask }
    if entries[at] != 0 { continue }
    drawn.push(ranks)
    entries[at] = u32(drawn.size)
  }

  drawn
}

// Returns `count` menus with different sets of dinners, or all that exist if there aren't so many.
// If there's a `required` menu, it's among them.
pub fn Choices.generate(self, count: Size, required: Menu?, edit rng: random.Rng) -> Batch {
  require @slots.size <= 4

  // Drawing at random is slow to find the last few menus, so it's only done if there are plenty.
  plenty = 2 * count + 1
  var found = List<Ranks>()
  if @menu_count(plenty) < plenty {
    var ranks = [no_rank; 4]
    @list_ranks(edit ranks, 0, edit found)
    rng.shuffle(edit found)
    found.truncate(count)
  } else {
    found = @draw(count, edit rng)
  }

  if required is some(menu) and not found.has(@ranks(menu)) { found[0] = @ranks(menu) }

  var batch = Batch(@slots.size)
  batch.core_of.grow_by(found.size, 0)
  batch.extras.reserve(found.size * @slots.size)
  for ranks in found {
    for rank in ranks[..@slots.size] { batch.extras.push(@dinners[rank]) }
  }

  batch
}

// A menu with one dinner taken out. Any other of the first `fitting` dinners can take its place.
type Core { ranks: Ranks, fitting: Size }

// A menu to vary. `cores[i]` is the position of the core that's left without `ranks[i]`.
type Parent { ranks: Ranks, cores: [u16; 4] }

// The new dinner has to go no later than the first slot that the core's dinners are too slow for.
fn Choices.core(self, ranks: Ranks) -> Core {
  var slot = 0
  while ranks[slot] < @slots[slot].fitting { slot += 1 }
  Core { ranks, fitting: @slots[slot].fitting }
}

// Returns the menus as parents, and each of their cores once.
fn Choices.split(self, menus: [Menu]) -> (List<Parent>, List<Core>) {
  var positions = Map<Ranks, u16>()
  parents = menus.map(menu => {
    var parent = Parent { ranks: @ranks(menu), cores: [0; 4] }
    for i in 0..@slots.size {
      next = u16(positions.size)
      parent.cores[i] = positions.get_or_insert(replaced(parent.ranks, i, no_rank), next)
    }

    parent
  })

  (parents, positions.map((ranks, _) => @core(ranks)))
}

// Returns up to `count` menus that are like `menus`: those themselves, and then others that have
// one dinner changed. They have to be menus that these choices gave.
pub fn Choices.vary(self, menus: [Menu], count: Size, edit rng: random.Rng) -> Batch {
  require not menus.is_empty(), @slots.size <= 4

  if @slots.is_empty() { return Batch { ..Batch(0), core_of: [0] } }
  (parents, cores) = @split(menus)

  // A bit for each core and dinner says whether they've been tried together. Two cores can only
  // give the same menu if each gains a dinner of the other's, so few menus need to be in the Set.
  var tried = List.filled((cores.size * @dinners.size).ceil_div(64), u64(0))
  var of_parents_dinners = Set<Ranks>(), is_in_a_parent = List.filled(@dinners.size, false)
  for parent in parents {
    for rank in parent.ranks[..@slots.size] { is_in_a_parent[rank] = true }
  }

  var core_of = List.filled(count, u16(0)), extras = List.filled(count, Dinner(0)), size: Size = 0
  for parent in parents.first_items(count) {
    (core_of[size], extras[size]) = (parent.cores[0], @dinners[parent.ranks[0]])
    size += Int(of_parents_dinners.add(parent.ranks))
  }

  for _ in 0..3 * count {
    if size == count { break }
    parent = parents[rng.below(parents.size)]
    rank = Rank(rng.below(@dinners.size))
    if has_rank(parent.ranks, rank) { continue }
    core = parent.cores[rng.below(@slots.size)]

    at = Int(core) * @dinners.size + rank
    bit = u64(1) << (at & 63)
    var is_new = (rank < cores[core].fitting) & (tried[at >> 6] & bit == 0)
    tried[at >> 6] |= bit
    if is_new & is_in_a_parent[rank] {
      is_new = of_parents_dinners.add(replaced(cores[core].ranks, 3, rank))
    }

    // Whether a menu is new can't be predicted, so it's always written, and only then counted.
    (core_of[size], extras[size]) = (core, @dinners[rank])
    size += Int(is_new)
  }

  core_of.truncate(size)
  extras.truncate(size)
  core_dinners = cores.map(core => core.ranks[..@slots.size - 1].map(rank => @dinners[rank]))
  Batch { cores: core_dinners, core_of, extra_count: 1, extras }
}
