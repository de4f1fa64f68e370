// Proposes menus for part of the week. Only the nights on which we cook are counted here.
//
// A dinner that fits one night fits every night that has more time. So a set of dinners fits a set
// of nights exactly if it does with the quickest on the tightest night, the next quickest on the
// next tightest, and so on. Menus are made in that order, so that each set of dinners has one menu.
part proofs/menus

import random
import ./batches { Batch, Dinner }
import ./kitchen { Kitchen, Menu, max_nights }
import ./weeks

// No week exists: `nights` nights have at most `minutes`, and only `dinners` are that quick.
pub data TooFewDinners { minutes: Size, nights: Size, dinners: Size }

// The dinners that a run of nights can choose from.
pub type Choices {
  dinners: List<Dinner>,  // the allowed recipes, quickest first
  rank_of: List<Rank>,    // for each of the kitchen's recipes
  slots: List<Slot>,      // the nights, tightest first
}

// A night, which has time for the first `fitting` of the dinners. `position` is its place in a
// menu.
type Slot { position: Size, minutes: Size, fitting: Size }

// The most dinners that half a week can have.
const max_slots = (max_nights + 1) / 2

// A position in `Choices.dinners`.
type Rank = u32
const no_rank = u32.max_value()

// A rank for each slot of a half week, in rising order, and then `no_rank` in any spare places.
type Ranks = [Rank; max_slots]

pub spec fn Choices.menu_size(self) -> Int { @slots.size }

// It's one of the dinners to choose from.
pub spec fn Choices.has(self, dinner: Int) -> Bool {
  @rank_of.get(dinner) is some(rank) and @dinners.get(rank) is some(found) and found == dinner
}

// A batch's menu has all the dinners of `menu`, and no others.
pub spec fn is_among(dinners: [Dinner], menu: [Size]) -> Bool {
  dinners.size == menu.size
    and (every dinner in dinners { menu.has(Size(dinner)) })
    and every dinner in menu { dinners.any(each => each == dinner) }
}

// Covers the week's dinners from `start` up to but not including `end`.
pub fn Choices.new(kitchen: Kitchen, start: Size, end: Size) -> Choices {
  claim if start == 0 and end == kitchen.dinner_count() { result.is_whole_week(kitchen) }
  claim result.menu_size() == max(end - start, 0)
  claim every dinner, recipe in kitchen.recipes {
    if weeks.has_nothing_excluded(kitchen, recipe) { result.has(dinner) }
  }

  dinners = List
    .filled_by(kitchen.recipes.size, dinner => Dinner(dinner))
    .filter(dinner => weeks.is_allowed(kitchen, kitchen.recipes[dinner]))
    .sorted_by(dinner => kitchen.recipes[dinner].minutes)

  prove are_allowed_dinners(kitchen, dinners) and are_quickest_first(kitchen, dinners)

  var rank_of = List.filled(kitchen.recipes.size, no_rank)
  for rank, dinner in dinners {
    invariant every earlier in 0..rank { rank_of[dinners[earlier]] == earlier }

    rank_of[dinner] = Rank(rank)
  }

  times = kitchen.cooking_times()
  var slots = List<Slot>()
  for at in start..end {
    invariant slots.size == at - start
    invariant if start == 0 {
      every i, slot in slots { slot.position == i and slot.is_right(kitchen, dinners) }
    }

    fitting = dinners.count(dinner => weeks.fits(kitchen.recipes[dinner], times[at]))
    slots.push(Slot { position: at - start, minutes: times[at], fitting })
  }

  Choices { dinners, rank_of, slots: slots.sorted_by(slot => slot.minutes) }
}

// Returns the week of the quickest dinners. It only fails if no week keeps the rules.
pub fn quickest_week(kitchen: Kitchen) -> Menu {
  claim if succeeds { weeks.keeps_rules(kitchen, result) }
  claim if fails {
    every dinners: Menu { not weeks.keeps_rules(kitchen, dinners) }
  }

  choices = Choices(kitchen, 0, kitchen.dinner_count())
  prove every dinners: Menu {
    every rank, slot in choices.slots {
      if weeks.keeps_rules(kitchen, dinners) { rank < slot.fitting }
    }
  } by {
    if weeks.keeps_rules(kitchen, dinners) { slot_has_enough(choices, kitchen, dinners, rank) }
  }

  week = choices.quickest()
  proof quickest_keeps_rules(choices, kitchen, week)
  week
}

// Puts each of these dinners on its night.
pub fn Choices.arrange(self, dinners: [Size]) -> Menu {
  @fill_slots(dinners.sorted_by(each => @rank_of[each]))
}

// The same for dinners that are in order, quickest first.
fn Choices.fill_slots(self, dinners: [Size]) -> Menu {
  claim result.size == @slots.size
  claim if @slots.all_distinct(slot => slot.position) {
    every i, dinner in dinners { i < @slots.size and result.get(@slots[i].position) == dinner }
  }

  var menu = List.filled(@slots.size, Size(0))
  for i, dinner in dinners { menu[@slots[i].position] = dinner }
  menu
}

// Returns the menu of the quickest dinners. If that doesn't fit the nights, then no menu does.
pub fn Choices.quickest(self) -> Menu {
  claim if succeeds and @slots.all_distinct(slot => slot.position) { @is_quickest(result) }
  claim if fails {
    any rank, slot in @slots { rank >= slot.fitting }
  }

  for rank, slot in @slots {
    if rank >= slot.fitting {
      nights = @slots.count(other => other.minutes <= slot.minutes)
      fail TooFewDinners { minutes: slot.minutes, nights, dinners: slot.fitting }
    }
  }

  @fill_slots(@dinners[..@slots.size].map(dinner => Size(dinner)))
}

// These two run for every random draw, so they're written out for four slots, with no branches.
inline fn in_order(ranks: Ranks) -> Ranks {
  (a, b) = (min(ranks[0], ranks[1]), max(ranks[0], ranks[1]))
  (c, d) = (min(ranks[2], ranks[3]), max(ranks[2], ranks[3]))
  (middle, other_middle) = (max(a, c), min(b, d))
  [min(a, c), min(middle, other_middle), max(middle, other_middle), max(b, d)]
}

inline fn has_rank(ranks: Ranks, rank: Rank) -> Bool {
  (ranks[0] == rank) | (ranks[1] == rank) | (ranks[2] == rank) | (ranks[3] == rank)
}

fn replaced(ranks: Ranks, at: Size, rank: Rank) -> Ranks {
  var changed = ranks
  changed[at] = rank
  in_order(changed)
}

fn Choices.ranks(self, menu: [Size]) -> Ranks {
  claim menu.size <= max_slots
    and every rank in result[..menu.size] { menu.any(dinner => @rank_of.get(dinner) == rank) }
  claim every dinner in menu {
    result[..menu.size].any(rank => @rank_of.get(dinner) == rank)
  }

  var ranks = [no_rank; max_slots]
  for i, dinner in menu {
    invariant i <= max_slots and every k in 0..max_slots {
      if k < i { @rank_of.get(menu[k]) == ranks[k] } else { ranks[k] == no_rank }
    }

    ranks[i] = @rank_of[dinner]
  }

  in_order(ranks)
}

// Returns how many menus exist, or `limit` if that's fewer.
fn Choices.menu_count(self, limit: Size) -> Size {
  // `below[n]` counts the ways to fill the slots so far from the first n dinners.
  var below = List.filled(@dinners.size + 1, Size(1))
  for slot in @slots {
    var total: Size = 0
    for rank, edit ways in below {
      before = replace(edit ways, total)
      if rank < slot.fitting { total = min(total + before, limit) }
    }
  }

  below[@dinners.size]
}

// Adds each way of completing the first `filled` of `ranks` to `found`.
fn Choices.list_ranks(self, edit ranks: Ranks, filled: Size, edit found: List<Ranks>) {
  if filled == @slots.size {
    found.push(ranks)
    return
  }

  lowest = if filled == 0 { 0 } else { Int(ranks[filled - 1]) + 1 }
  for rank in lowest..@slots[filled].fitting {
    ranks[filled] = Rank(rank)
    @list_ranks(edit ranks, filled + 1, edit found)
  }
}

// This only ends if some menu exists.
inline fn Choices.random_ranks(self, edit rng: random.Rng) -> Ranks {
  var ranks = [no_rank; max_slots]
  for i in 0..max_slots {
    if i >= @slots.size { continue }
    var rank = Rank(rng.below(@slots[i].fitting))
    while has_rank(ranks, rank) { rank = Rank(rng.below(@slots[i].fitting)) }
    ranks[i] = rank
  }

  in_order(ranks)
}

inline fn hash(ranks: Ranks) -> Int {
  var mixed: u64 = 0
  for rank in ranks { mixed = (mixed +% u64(rank)) *% 0x9e37_79b9_7f4a_7c15 }
  Int(mixed >> 32)
}

// Draws `count` different menus. This only ends if so many exist.
fn Choices.draw(self, count: Size, edit rng: random.Rng) -> List<Ranks> {
  // A hash table with linear probing. Each entry is 0, or one more than a position in `drawn`.
  var entries = List.filled(2 << count.bit_width(), u32(0)), drawn = List<Ranks>()
  drawn.reserve(count)
  mask = entries.size - 1
  while drawn.size < count {
    ranks = @random_ranks(edit rng)
    var at = hash(ranks) & mask
    while entries[at] != 0 and drawn[entries[at] - 1] != ranks { at = (at + 1) & mask }
    if entries[at] != 0 { continue }
    drawn.push(ranks)
    entries[at] = u32(drawn.size)
  }

  drawn
}

// Returns `count` menus with different sets of dinners, or all that exist if there aren't so many.
// If there's a `required` menu, it's among them.
pub fn Choices.generate(self, count: Size, required: Menu?, edit rng: random.Rng) -> Batch {
  require @slots.size <= max_slots
  claim if required is some(menu)
      and menu.size == @menu_size()
      and menu.all(dinner => @has(dinner)) {
    any at in 0..result.size() { is_among(result.exact_dinners(at), menu) }
  }

  // Drawing at random is slow to find the last few menus, so it's only done if there are plenty.
  plenty = 2 * count + 1
  var found = List<Ranks>()
  if @menu_count(plenty) < plenty {
    var ranks = [no_rank; max_slots]
    @list_ranks(edit ranks, 0, edit found)
    rng.shuffle(edit found)
    found.truncate(count)
  } else {
    found = @draw(count, edit rng)
  }

  if required is some(menu) and not found.has(@ranks(menu)) { found[0] = @ranks(menu) }
  batch = @batch_of(found)
  proof if required is some(menu)
      and menu.size == @menu_size()
      and menu.all(dinner => @has(dinner)) {
    if found.find(@ranks(menu)) is some(at) { prove is_among(batch.exact_dinners(at), menu) }
  }

  batch
}

fn Choices.batch_of(self, found: [Ranks]) -> Batch {
  require @slots.size <= max_slots
  claim result.size() == found.size
  claim every at, ranks in found { @are_dinners(ranks, result.exact_dinners(at)) }

  var batch = Batch(@slots.size)
  batch.core_of.grow_by(found.size, 0)
  batch.extras.reserve(found.size * @slots.size)
  for at, ranks in found {
    invariant batch.extras.size == at * @slots.size and @have_dinners(found[..at], batch.extras)

    for rank in ranks[..@slots.size] { batch.extras.push(@dinners[rank]) }
  }

  batch
}

// A menu with one dinner taken out. Any other of the first `fitting` dinners can take its place.
type Core { ranks: Ranks, fitting: Size }

// A menu to vary. `cores[i]` is the position of the core that's left without `ranks[i]`.
type Parent { ranks: Ranks, cores: [u16; max_slots] }

// The new dinner has to go no later than the first slot that the core's dinners are too slow for.
fn Choices.core(self, ranks: Ranks) -> Core {
  var slot = 0
  while ranks[slot] < @slots[slot].fitting { slot += 1 }
  Core { ranks, fitting: @slots[slot].fitting }
}

// Returns the menus as parents, and each of their cores once.
fn Choices.split(self, menus: [Menu]) -> (List<Parent>, List<Core>) {
  var positions = Map<Ranks, u16>()
  parents = menus.map(menu => {
    var parent = Parent { ranks: @ranks(menu), cores: [0; max_slots] }
    for i in 0..@slots.size {
      next = u16(positions.size)
      parent.cores[i] = positions.get_or_insert(replaced(parent.ranks, i, no_rank), next)
    }

    parent
  })

  (parents, positions.map((ranks, _) => @core(ranks)))
}

// The different menus that have been found, as cores and the ranks that were added to them.
type Variations {
  core_of: List<u16>,
  ranks: List<Rank>,
  size: Size,  // how many of those are in use

  // A bit for each core and rank, which is set if they don't fit the nights or have been tried.
  closed: List<u64>,
  words_for_a_core: u32,

  // Two cores can only give the same menu if each gains a dinner of the other's. So only the few
  // menus that are made of the parents' dinners have to be looked up.
  is_in_a_parent: List<Bool>,  // for each rank
  of_parents_dinners: Set<Ranks>,
}

// Makes room for `count` menus, and closes the ranks that are too slow for each core.
fn Variations.new(cores: [Core], rank_count: Size, count: Size) -> Variations {
  words = rank_count / 64 + 1
  var closed = List.filled(cores.size * words, u64(0))
  for i, core in cores {
    edit bits = closed.chunk(i, words)
    bits[core.fitting / 64..].fill(u64.max_value())
    bits[core.fitting / 64] = u64.max_value() <<% (core.fitting % 64)
  }

  Variations {
    core_of: List.filled(count, u16(0)),
    ranks: List.filled(count, Rank(0)),
    size: 0,
    closed,
    words_for_a_core: u32(words),
    is_in_a_parent: List.filled(rank_count, false),
    of_parents_dinners: Set(),
  }
}

// Adds each parent once, from as many as there's room for.
fn Variations.add_parents(edit self, parents: [Parent], slot_count: Size) {
  for i, parent in parents {
    for rank in parent.ranks[..slot_count] { @is_in_a_parent[rank] = true }
    if i < @ranks.size and @of_parents_dinners.add(parent.ranks) {
      (@core_of[@size], @ranks[@size]) = (parent.cores[0], parent.ranks[0])
      @size += 1
    }
  }
}

// Tries random changes to the parents, and adds the menus that are new, until it runs out of
// `attempts` or of room.
fn Variations.try_changes(
  edit self,
  parents: [Parent],
  slot_count: Size,
  attempts: Size,
  edit shared_rng: random.Rng,
) {
  require parents.size > 0, 1 <= slot_count <= max_slots, @is_in_a_parent.size > 0
  require @core_of.size == @ranks.size

  // These copies can stay in registers.
  var rng = shared_rng, size = @size, left = attempts
  while left > 0 and size < @ranks.size {
    left -= 1
    parent = parents[rng.below(parents.size)]
    rank = rng.below(@is_in_a_parent.size)
    if @is_in_a_parent[rank] and has_rank(parent.ranks, Rank(rank)) { continue }
    slot = rng.below(slot_count)
    core = parent.cores[slot]

    edit word = @closed[Int(core) * @words_for_a_core + (rank >> 6)]
    var is_new = Int((~word >> (rank & 63)) & 1)
    word |= u64(1) << (rank & 63)
    if @is_in_a_parent[rank] and is_new == 1 {
      is_new = Int(@of_parents_dinners.add(replaced(parent.ranks, slot, Rank(rank))))
    }

    // Whether a menu is new can't be predicted, so it's always written, and only then counted.
    (@core_of[size], @ranks[size]) = (core, Rank(rank))
    size += is_new
  }

  (shared_rng, @size) = (rng, size)
}

// A change may be too slow or a repeat, and too few may exist, so the attempts are limited.
const attempts_for_a_menu = 3

// Returns up to `count` menus that are like `menus`: those themselves, and then others that have
// one dinner changed. They have to be menus that these choices gave.
pub fn Choices.vary(self, menus: [Menu], count: Size, edit rng: random.Rng) -> Batch {
  require not menus.is_empty(), @slots.size <= max_slots

  if @slots.is_empty() { return Batch { ..Batch(0), core_of: [0] } }
  (parents, cores) = @split(menus)
  var found = Variations(cores, @dinners.size, count)
  found.add_parents(parents, @slots.size)
  found.try_changes(parents, @slots.size, attempts_for_a_menu * count, edit rng)

  found.core_of.truncate(found.size)
  Batch {
    cores: cores.map(core => core.ranks[..@slots.size - 1].map(rank => @dinners[rank])),
    core_of: found.core_of,
    extra_count: 1,
    extras: found.ranks[..found.size].map(rank => @dinners[rank]),
  }
}
