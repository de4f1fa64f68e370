// Finds what it costs if several foods have to be used by their dates, without trying each order.
//
// What a date costs depends on which dinners are cooked by then, and not on their order. Seven
// dinners have 5,040 orders, but only 128 sets, so each set gets a vector lane. That holds its
// *toll*, which an order pays if it begins with just those dinners.
//
// A toll may be too low, since that only leaves more work for orders.stet. So the arithmetic rounds
// down, and may wrap.
part proofs/tolls

import ./kitchen { PackageGrams, max_nights }

// A set has a bit for each position in the week's dinners.
const set_count = 1 << max_nights
const set_sizes: List<u32> = List.filled_by(set_count, set => u32(u32(set).count_ones()))

// The sets in one vector differ only in their first four dinners.
const width = 16
const vectors = set_count / width

// The grams of a food that each of the week's dinners uses.
pub type Amounts = [u32; max_nights]

inline fn grams_in(set: u32, amounts: Amounts) -> u32 {
  proved require amounts.sum() <= u32.max_value()
  claim result == exact_grams_in(set, amounts)

  var total: u32 = 0
  for at in 0..max_nights {
    total = total +% (if ((set >> at) & 1) == 1 { amounts[at] } else { 0 })
  }

  total
}

// The first `dinners` of an order have to use `grams` of a food, or what they leave is bought
// again.
pub data Deadline { dinners: u32, grams: u32, package: PackageGrams, price: Size }

// Vectors can't divide, so a gram is taken to be so many of these parts of a package.
const package_parts: u32 = 1 << 20

inline fn Deadline.toll(self, used: u32, parts_in_a_gram: u32) -> u32 {
  proved require parts_in_a_gram * @package <= package_parts
  claim result <= @exact_toll(used)

  missed = @grams - min(used, @grams)
  packages = (missed *% parts_in_a_gram +% (package_parts - 1)) / package_parts
  prove packages <= Int(missed).ceil_div(@package)
  packages *% u32.wrap(@price)
}

// `most` is what an order would pay if it used none of the food in time.
pub type Tolls { by_set: [u32; set_count], most: Int = 0 }

pub inline fn Tolls.new() -> Tolls {
  claim every route: List<Size> { result.paid(route) == 0 }

  Tolls { by_set: [0; set_count] }
}

pub inline fn Tolls.add(edit self, deadline: Deadline, amounts: Amounts) {
  proved require amounts.sum() <= u32.max_value()
  claim every route: List<Size> {
    if is_route(route) {
      @paid(route) <= (old self).paid(route) + deadline.owed(amounts, route)
    }
  } by {
    if is_route(route) { toll_is_paid_once(old self, self, deadline, amounts, route) }
  }

  parts_in_a_gram = package_parts / u32(deadline.package)
  @most += deadline.toll(0, parts_in_a_gram)
  var low = [u32(0); width]
  for k in 0..width { low[k] = grams_in(u32(k), amounts) }
  for v in 0..vectors {
    invariant @has_added(old self, deadline, amounts, v * width)

    high = grams_in(u32(v * width), amounts)
    for k in 0..width {
      invariant @has_added(old self, deadline, amounts, v * width + k)

      set = v * width + k
      proof halves_add_up(v, k, amounts)
      toll = deadline.toll(low[k] +% high, parts_in_a_gram)
      @by_set[set] = @by_set[set] +% (if set_sizes[set] == deadline.dinners { toll } else { 0 })
    }
  }
}

const unreachable = u32.max_value()

// The least that's paid to reach each set of one size, after a margin. Subtracting a dinner's bit
// from a set that lacks it leads to the margin or to a set of another size, and both are
// unreachable.
const margin = set_count / 2
type Fares = [u32; margin + set_count]

// Returns the least fare of each set, less any one dinner that fits the next night.
inline fn fares_before(fares: Fares, fits: [Bool; max_nights]) -> [[u32; width]; vectors] {
  claim every set in 0..set_count {
    is_least(result[set / width][set % width], fares, fits, set, max_nights)
  }

  var least = [[unreachable; width]; vectors]
  for at in 0..max_nights {
    barred = if fits[at] { u32(0) } else { unreachable }
    for v in 0..vectors {
      for k in 0..width {
        invariant every set in 0..set_count {
          is_least(least[set / width][set % width], fares, fits, set, at + Int(set < v * width + k))
        }

        least[v][k] = min(least[v][k], max(fares[margin + v * width + k - (1 << at)], barred))
      }
    }
  }

  least
}

// Moves the fares on to the sets of `size` dinners, and returns the lowest.
inline fn Tolls.step(self, edit fares: Fares, fits: [Bool; max_nights], size: u32) -> u32 {
  claim every set in 0..set_count {
    result <= fares[margin + set]
      and (set_sizes[set] != size
        or is_least(Int(fares[margin + set]) - @by_set[set], old fares, fits, set, max_nights))
  }

  before = fares_before(fares, fits)
  var lowest = [unreachable; width]
  for v in 0..vectors {
    invariant @have_fares(fares, before, lowest, size, v * width)

    for k in 0..width {
      set = v * width + k
      toll = if set_sizes[set] == size { @by_set[set] } else { unreachable }
      fare = min(before[v][k], ~toll) +% toll
      fares[margin + set] = fare
      lowest[k] = min(lowest[k], fare)
    }
  }

  var least = unreachable
  for k in 0..width { least = min(least, lowest[k]) }
  least
}

// Returns true only if each order that fits the nights pays more than the limit. `minutes` has the
// time that each dinner takes, and `times` the time that we have for each.
pub inline fn Tolls.are_over(self, minutes: [Size; max_nights], times: [Size], limit: Int) -> Bool {
  require times.size <= max_nights
  claim every route: List<Size> {
    if result and route.size == times.size and is_in_time(route, minutes, times) {
      @paid(route) > limit
    }
  }

  if @most <= limit { return false }
  var fares: Fares = [unreachable; margin + set_count]
  fares[margin] = @by_set[0]
  for cooked, time in times {
    // No order has paid less, for its dinners so far, than the fare of the set that it has cooked.
    invariant @are_fares(fares, minutes, times, cooked)

    var fits = [false; max_nights]
    for at in 0..max_nights { fits[at] = (at < times.size) & (minutes[at] <= time) }
    spec was = fares
    lowest = @step(edit fares, fits, u32(cooked + 1))
    proof fares_go_on(self, was, fares, fits, minutes, times, cooked)
    if lowest > limit {
      proof every_route_pays(self, fares, minutes, times, cooked + 1, lowest)
      return true
    }
  }

  false
}
