// Proposes menus for part of the week.
//
// A dinner that fits one night fits every night that has more time. So a set of dinners fits a set
// of nights exactly if it does with the quickest on the tightest night, the next quickest on the
// next tightest, and so on. Menus are made in that order, so that each set of dinners has one menu.
import random
import ./kitchen { Kitchen, Menu }
import ./weeks

// No week exists: `nights` nights have at most `minutes`, and only `dinners` are that quick.
pub data TooFewDinners { minutes: Size, nights: Size, dinners: Size }

// The dinners that a run of nights can choose from.
pub type Choices {
  dinners: List<Size>,  // the allowed recipes, quickest first
  slots: List<Slot>,    // the nights, tightest first
}

// A night, which has time for the first `fitting` of the dinners. `night` is its place in a menu.
type Slot { night: Size, minutes: Size, fitting: Size }

// A position in `Choices.dinners` for each slot, in rising order.
type Ranks = List<Size>

// Covers the kitchen's nights from `start` up to but not including `end`.
pub fn Choices.new(kitchen: Kitchen, start: Size, end: Size) -> Choices {
  dinners = List
    .filled_by(kitchen.recipes.size, dinner => Size(dinner))
    .filter(dinner => weeks.is_allowed(kitchen, kitchen.recipes[dinner]))
    .sorted_by(dinner => kitchen.recipes[dinner].minutes)

  var slots = List<Slot>()
  for night in start..end {
    fitting = dinners.count(dinner => weeks.fits(kitchen, dinner, night))
    slots.push(Slot { night: night - start, minutes: kitchen.nights[night].minutes, fitting })
  }

  Choices { dinners, slots: slots.sorted_by(slot => slot.minutes) }
}

fn Choices.menu(self, ranks: [Size]) -> Menu {
  var menu = List.filled(@slots.size, Size(0))
  for i, slot in @slots { menu[slot.night] = @dinners[ranks[i]] }
  menu
}

fn Choices.ranks(self, menu: Menu) -> Ranks {
  menu
    .map(dinner => Size(@dinners.find(dinner) else panic("a menu has only allowed dinners")))
    .sorted()
}

fn Choices.has_time_for(self, ranks: [Size]) -> Bool {
  for i, slot in @slots {
    if ranks[i] >= slot.fitting { return false }
  }

  true
}

// Returns the menu of the quickest dinners. If that doesn't fit the nights, then no menu does.
pub fn Choices.quickest(self) -> Menu {
  for rank, slot in @slots {
    if rank >= slot.fitting {
      nights = @slots.count(other => other.minutes <= slot.minutes)
      fail TooFewDinners { minutes: slot.minutes, nights, dinners: slot.fitting }
    }
  }

  @menu(List.filled_by(@slots.size, rank => Size(rank)))
}

// Adds each way of completing `ranks` to `found`, and stops when that has `limit` items.
fn Choices.list_ranks(self, edit ranks: Ranks, edit found: List<Ranks>, limit: Size) {
  if ranks.size == @slots.size {
    found.push(ranks)
    return
  }

  lowest = if ranks.last() is some(last) { last + 1 } else { 0 }
  for rank in lowest..@slots[ranks.size].fitting {
    if found.size >= limit { return }
    ranks.push(rank)
    @list_ranks(edit ranks, edit found, limit)
    _ = ranks.pop()
  }
}

// This only ends if some menu exists.
fn Choices.random_ranks(self, edit rng: random.Rng) -> Ranks {
  var ranks = List<Size>()
  while ranks.size < @slots.size {
    rank = Size(rng.below(@slots[ranks.size].fitting))
    if not ranks.has(rank) { ranks.push(rank) }
  }

  ranks.sort()
  ranks
}

// Returns `count` menus with different sets of dinners, or all that exist if there aren't so many.
pub fn Choices.generate(self, count: Size, edit rng: random.Rng) -> List<Menu> {
  // Drawing at random is slow to find the last few menus, so it's only done if there are plenty.
  plenty = 2 * count + 1
  var found = List<Ranks>(), ranks = List<Size>()
  @list_ranks(edit ranks, edit found, plenty)
  if found.size < plenty {
    rng.shuffle(edit found)
    return found.first_items(count).map(each => @menu(each))
  }

  var drawn = Set<Ranks>()
  while drawn.size < count { _ = drawn.add(@random_ranks(edit rng)) }
  drawn.map(each => @menu(each))
}

// Returns up to `count` menus that are like `parents`: those themselves, and then others that have
// one dinner changed. The parents have to be menus that these choices gave.
pub fn Choices.vary(self, parents: [Menu], count: Size, edit rng: random.Rng) -> List<Menu> {
  require not parents.is_empty()

  parent_ranks = parents.map(menu => @ranks(menu))
  var found = Set.of(parent_ranks.first_items(count))
  attempts = if @slots.is_empty() { 0 } else { 3 * count }
  for _ in 0..attempts {
    if found.size == count { break }
    var ranks = copy parent_ranks[rng.below(parents.size)]
    rank = Size(rng.below(@dinners.size))
    if ranks.has(rank) { continue }
    ranks[rng.below(ranks.size)] = rank
    ranks.sort()
    if @has_time_for(ranks) { _ = found.add(ranks) }
  }

  found.map(each => @menu(each))
}
