import ./kitchen { Night }
import ./samples { noodles, pasta, slaw, soup }

test "a week that keeps the rules gets its accounts" {
  week = Week.of(samples.small(), [pasta, soup]) else panic("the pasta takes just the 20 minutes")
  expect week.accounts.map(account => account.carried) == [100, 400, 100, 100]
  expect week.accounts.map(account => account.left) == [0, 0, 100, 100]
}

test "a week that breaks a rule is refused" {
  expect Week.of(samples.small(), [slaw, noodles]) is none  // peanuts
  expect Week.of(samples.small(), [slaw, slaw]) is none     // a repeat
  expect Week.of(samples.small(), [soup, pasta]) is none    // too slow for Monday
  expect Week.of(samples.small(), [pasta]) is none          // nothing on Tuesday
}

test "a night out gets no dinner, and the other nights keep their own times" {
  var kitchen = samples.small()
  kitchen.nights.insert(each(0..=2), Night { name: "Friday", minutes: none })
  expect Week.of(kitchen, [pasta, soup]) is not none
  expect Week.of(kitchen, [soup, pasta]) is none
  expect Week.of(kitchen, [pasta, slaw, soup]) is none
}
