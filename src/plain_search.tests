// The search, written in the plain way. The fast one has to give the same weeks in the same order,
// so it has to draw the same random numbers and break ties in the same way.
import random
import ./kitchen { Kitchen, Menu }
import ./menus { TooFewDinners }
import ./ranking { Candidate, Ranking }
import ./scores { WasteWeight }
import ./search { Settings }
import ./weeks { Week }

// The dinners that a run of nights can choose from.
pub type PlainChoices {
  dinners: List<Size>,  // the allowed recipes, quickest first
  slots: List<Slot>,    // the nights, tightest first
}

// A night, which has time for the first `fitting` of the dinners. `position` is its place in a
// menu.
type Slot { position: Size, minutes: Size, fitting: Size }

// A position in `PlainChoices.dinners` for each slot, in rising order.
type Ranks = List<Size>

// Covers the kitchen's nights from `start` up to but not including `end`.
pub fn PlainChoices.new(kitchen: Kitchen, start: Size, end: Size) -> PlainChoices {
  dinners = List
    .filled_by(kitchen.recipes.size, dinner => Size(dinner))
    .filter(dinner => weeks.is_allowed(kitchen, kitchen.recipes[dinner]))
    .sorted_by(dinner => kitchen.recipes[dinner].minutes)

  var slots = List<Slot>()
  for night in start..end {
    minutes = kitchen.nights[night].minutes else panic("we cook on each of these nights")
    fitting = dinners.count(dinner => weeks.fits(kitchen.recipes[dinner], minutes))
    slots.push(Slot { position: night - start, minutes, fitting })
  }

  PlainChoices { dinners, slots: slots.sorted_by(slot => slot.minutes) }
}

fn PlainChoices.menu(self, ranks: [Size]) -> Menu {
  var menu = List.filled(@slots.size, Size(0))
  for i, slot in @slots { menu[slot.position] = @dinners[ranks[i]] }
  menu
}

fn PlainChoices.ranks(self, menu: Menu) -> Ranks {
  menu
    .map(dinner => Size(@dinners.find(dinner) else panic("a menu has only allowed dinners")))
    .sorted()
}

fn PlainChoices.has_time_for(self, ranks: [Size]) -> Bool {
  for i, slot in @slots {
    if ranks[i] >= slot.fitting { return false }
  }

  true
}

// Returns the menu of the quickest dinners. If that doesn't fit the nights, then no menu does.
pub fn PlainChoices.quickest(self) -> Menu {
  for rank, slot in @slots {
    if rank >= slot.fitting {
      nights = @slots.count(other => other.minutes <= slot.minutes)
      fail TooFewDinners { minutes: slot.minutes, nights, dinners: slot.fitting }
    }
  }

  @menu(List.filled_by(@slots.size, rank => Size(rank)))
}

// Adds each way of completing `ranks` to `found`, and stops when that has `limit` items.
fn PlainChoices.list_ranks(self, edit ranks: Ranks, edit found: List<Ranks>, limit: Size) {
  if ranks.size == @slots.size {
    found.push(ranks)
    return
  }

  lowest = if ranks.last() is some(last) { last + 1 } else { 0 }
  for rank in lowest..@slots[ranks.size].fitting {
    if found.size >= limit { return }
    ranks.push(rank)
    @list_ranks(edit ranks, edit found, limit)
    _ = ranks.pop()
  }
}

// This only ends if some menu exists.
fn PlainChoices.random_ranks(self, edit rng: random.Rng) -> Ranks {
  var ranks = List<Size>()
  while ranks.size < @slots.size {
    rank = Size(rng.below(@slots[ranks.size].fitting))
    if not ranks.has(rank) { ranks.push(rank) }
  }

  ranks.sort()
  ranks
}

// Returns `count` menus with different sets of dinners, or all that exist if there aren't so many.
pub fn PlainChoices.generate(self, count: Size, edit rng: random.Rng) -> List<Menu> {
  // Drawing at random is slow to find the last few menus, so it's only done if there are plenty.
  plenty = 2 * count + 1
  var found = List<Ranks>(), ranks = List<Size>()
  @list_ranks(edit ranks, edit found, plenty)
  if found.size < plenty {
    rng.shuffle(edit found)
    return found.first_items(count).map(each => @menu(each))
  }

  var drawn = Set<Ranks>()
  while drawn.size < count { _ = drawn.add(@random_ranks(edit rng)) }
  drawn.map(each => @menu(each))
}

// Returns up to `count` menus that are like `parents`: those themselves, and then others that have
// one dinner changed. The parents have to be menus that these choices gave.
pub fn PlainChoices.vary(self, parents: [Menu], count: Size, edit rng: random.Rng) -> List<Menu> {
  require not parents.is_empty()

  parent_ranks = parents.map(menu => @ranks(menu))
  var found = Set.of(parent_ranks.first_items(count))
  attempts = if @slots.is_empty() { 0 } else { 3 * count }
  for _ in 0..attempts {
    if found.size == count { break }
    var ranks = copy parent_ranks[rng.below(parents.size)]
    rank = Size(rng.below(@dinners.size))
    if ranks.has(rank) { continue }
    ranks[rng.below(ranks.size)] = rank
    ranks.sort()
    if @has_time_for(ranks) { _ = found.add(ranks) }
  }

  found.map(each => @menu(each))
}

// Tries every order that begins with `start`, and returns the first that scores least.
fn best_order(kitchen: Kitchen, weight: WasteWeight, start: Menu, rest: Menu) -> Candidate? {
  if rest.is_empty() {
    week = try Week.of(kitchen, start)
    return Candidate { score: scores.totals(kitchen, week.accounts).score(weight), dinners: start }
  }

  rest
    .filter_map(
      next => best_order(kitchen, weight, start + [next], rest.filter(each => each != next))
    )
    .min_by(candidate => candidate.score)
}

// A tie goes to the week that's offered first, so this has to match `tie_block_size` in
// leaders.stet. It isn't imported, so that a test fails if that changes.
const tie_block_size = 32

fn rank_pairings(
  kitchen: Kitchen,
  settings: Settings,
  firsts: [Menu],
  seconds: [Menu],
  edit ranking: Ranking,
) {
  for batch in seconds.chunks(tie_block_size) {
    for at, score in scores.pair_scores(kitchen, settings.waste_weight, firsts, batch) {
      first = firsts[at / batch.size]
      second = batch[at % batch.size]
      if first.any(dinner => second.has(dinner)) { continue }
      ranking.offer(
        if kitchen.ages() {
          best_order(kitchen, settings.waste_weight, [], first + second)
            else panic("both halves fit")
        } else {
          Candidate { score, dinners: first + second }
        }
      )
    }
  }
}

// This has to match `parent_count` in search.stet.
const parent_count = 32

// Returns the dinners of the best weeks, and how many pairings were scored.
pub fn plain_best_weeks(kitchen: Kitchen, settings: Settings) -> (List<Menu>, Int) {
  // Menus are made as for a file with only the nights on which we cook.
  home = Kitchen { ..kitchen, nights: kitchen.nights.filter(night => night.minutes is not none) }
  quickest = PlainChoices(home, 0, home.nights.size).quickest()
  half = (home.nights.size + 1) / 2
  early = PlainChoices(home, 0, half)
  late = PlainChoices(home, half, home.nights.size)
  var rng = random.new(settings.seed)
  var firsts = early.generate(settings.menus, edit rng)
  var seconds = late.generate(settings.menus, edit rng)
  if not firsts.has(quickest[..half]) { firsts[0] = quickest[..half] }
  if not seconds.has(quickest[half..]) { seconds[0] = quickest[half..] }
  has_every_menu = firsts.size < settings.menus and seconds.size < settings.menus

  var ranking = Ranking(max(settings.weeks, parent_count)), pairings = 0
  for round in 1..=settings.rounds {
    rank_pairings(kitchen, settings, firsts, seconds, edit ranking)
    pairings += firsts.size * seconds.size
    if has_every_menu or round == settings.rounds { break }

    firsts =
      early.vary(ranking.best.map(week => copy week.dinners[..half]), settings.menus, edit rng)
    seconds =
      late.vary(ranking.best.map(week => copy week.dinners[half..]), settings.menus, edit rng)
  }

  (ranking.best.first_items(settings.weeks).map(week => week.dinners), pairings)
}
