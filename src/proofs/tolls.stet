// Why no order pays less than the lowest fare. A *route* is the start of an order, as positions in
// the week's dinners.
part of tolls

pub spec fn is_route(route: [Size]) -> Bool {
  every k, at in route { at < max_nights and not route[..k].has(at) }
}

pub spec fn is_in_time(route: [Size], minutes: [Size; max_nights], times: [Size]) -> Bool {
  is_route(route)
    and route.size <= times.size
    and every k, at in route { at < times.size and minutes[at] <= times[k] }
}

spec fn bit(at: Int) -> Int {
  if 0 <= at < max_nights { 1 << at } else { 0 }
}

spec fn has(set: Int, at: Int) -> Bool { 0 <= at < max_nights and ((set >> at) & 1) == 1 }

spec fn set_of(route: [Size]) -> Int {
  last = route.last() else return 0
  set_of(route[..route.size - 1]) + bit(last)
}

spec fn exact_grams_in(set: Int, amounts: Amounts) -> Int {
  opaque
  range_list(0, max_nights).sum(at => if has(set, at) { Int(amounts[at]) } else { 0 })
}

pub spec fn grams_on(route: [Size], amounts: Amounts) -> Int {
  route.sum(at => Int(amounts.get(at) else 0))
}

spec fn Deadline.exact_toll(self, used: Int) -> Int {
  max(Int(@grams) - used, 0).ceil_div(@package) * @price
}

spec fn Deadline.toll_of(self, amounts: Amounts, set: Int) -> Int {
  opaque
  if set_sizes.get(set) == @dinners { @exact_toll(exact_grams_in(set, amounts)) } else { 0 }
}

// What missing the deadline really costs on a route.
pub spec fn Deadline.owed(self, amounts: Amounts, route: [Size]) -> Int {
  if @dinners <= route.size { @exact_toll(grams_on(route[..@dinners], amounts)) } else { 0 }
}

// The tolls of all the sets that a route passes through.
pub spec fn Tolls.paid(self, route: [Size]) -> Int {
  claim result >= 0

  toll = Int(@by_set.get(set_of(route)) else 0)
  if route.is_empty() { toll } else { toll + @paid(route[..route.size - 1]) }
}

// The deadline has been charged for in the sets before `end`.
spec fn Tolls.has_added(self, was: Tolls, deadline: Deadline, amounts: Amounts, end: Int) -> Bool {
  every set in 0..set_count {
    @by_set[set] <= was.by_set[set] + if set < end { deadline.toll_of(amounts, set) } else { 0 }
  }
}

proof fn halves_add_up(v: Size, k: Size, amounts: Amounts) {
  require v < vectors, k < width
  claim exact_grams_in(k, amounts) + exact_grams_in(v * width, amounts)
    == exact_grams_in(v * width + k, amounts)
    <= amounts.sum()
}

proof fn one_more(set: Size, at: Size, amounts: Amounts) {
  require set < set_count, at < max_nights, not has(set, at)
  claim set + bit(at) < set_count
  claim set_sizes[set + bit(at)] == set_sizes[set] + 1
  claim every other in 0..max_nights {
    has(set + bit(at), other) == (has(set, other) or other == at)
  }

  claim exact_grams_in(set + bit(at), amounts) == exact_grams_in(set, amounts) + amounts[at]
}

proof fn set_is_right(route: [Size], amounts: Amounts) {
  require is_route(route)
  claim 0 <= set_of(route) < set_count and set_sizes[set_of(route)] == route.size
  claim every at in 0..max_nights { has(set_of(route), at) == route.has(at) }
  claim exact_grams_in(set_of(route), amounts) == grams_on(route, amounts)
  decreases route.size

  if route.last() is some(last) {
    set_is_right(route[..route.size - 1], amounts)
    one_more(set_of(route[..route.size - 1]), last, amounts)
  }
}

// A route passes through just one set of each size.
proof fn toll_is_paid_once(
  was: Tolls,
  now: Tolls,
  deadline: Deadline,
  amounts: Amounts,
  route: [Size],
) {
  require is_route(route), now.has_added(was, deadline, amounts, set_count)
  claim now.paid(route) <= was.paid(route) + deadline.owed(amounts, route)
  decreases route.size

  set_is_right(route, amounts)
  if route.size > 0 {
    toll_is_paid_once(was, now, deadline, amounts, route[..route.size - 1])
  }
}

// The fare is no more than that of the set, less any of the first `count` dinners that fits.
spec fn is_least(fare: Int, fares: Fares, fits: [Bool; max_nights], set: Int, count: Int) -> Bool {
  0 <= set < set_count and every at in 0..max_nights {
    if at < count and fits[at] { fare <= fares[margin + set - bit(at)] }
  }
}

// The sets before `end` have their new fares.
spec fn Tolls.have_fares(
  self,
  fares: Fares,
  before: [[u32; width]; vectors],
  lowest: [u32; width],
  size: u32,
  end: Int,
) -> Bool {
  every set in 0..min(end, set_count) {
    lowest[set % width] <= fares[margin + set]
      and (set_sizes[set] != size
        or fares[margin + set] <= before[set / width][set % width] + @by_set[set])
  }
}

// No route of this size pays less than its set's fare.
spec fn Tolls.are_fares(
  self,
  fares: Fares,
  minutes: [Size; max_nights],
  times: [Size],
  size: Int,
) -> Bool {
  every route: List<Size> {
    if route.size == size and is_in_time(route, minutes, times) {
      fares.get(margin + set_of(route)) is some(fare) and fare <= @paid(route)
    }
  }
}

proof fn fares_go_on(
  tolls: Tolls,
  was: Fares,
  now: Fares,
  fits: [Bool; max_nights],
  minutes: [Size; max_nights],
  times: [Size],
  cooked: Size,
) {
  require cooked < times.size, tolls.are_fares(was, minutes, times, cooked)
  require every at in 0..max_nights {
    fits[at] == (at < times.size and minutes[at] <= times[cooked])
  }

  require every set in 0..set_count {
    set_sizes[set] != cooked + 1
      or is_least(Int(now[margin + set]) - tolls.by_set[set], was, fits, set, max_nights)
  }

  claim tolls.are_fares(now, minutes, times, cooked + 1)

  prove every route: List<Size> {
    if route.size == cooked + 1 and is_in_time(route, minutes, times) {
      now.get(margin + set_of(route)) is some(fare) and fare <= tolls.paid(route)
    }
  } by {
    set_is_right(route, [0; max_nights])
  }
}

proof fn paid_grows(tolls: Tolls, route: [Size], size: Size) {
  require size <= route.size
  claim tolls.paid(route[..size]) <= tolls.paid(route)
  decreases route.size

  if size < route.size { paid_grows(tolls, route[..route.size - 1], size) }
}

proof fn every_route_pays(
  tolls: Tolls,
  fares: Fares,
  minutes: [Size; max_nights],
  times: [Size],
  size: Size,
  lowest: Int,
) {
  require size <= times.size, tolls.are_fares(fares, minutes, times, size)
  require every set in 0..set_count { lowest <= fares[margin + set] }
  claim every route: List<Size> {
    if route.size == times.size and is_in_time(route, minutes, times) {
      tolls.paid(route) >= lowest
    }
  } by {
    if route.size == times.size and is_in_time(route, minutes, times) {
      paid_grows(tolls, route, size)
    }
  }
}
