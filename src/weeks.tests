import ./samples { noodles, pasta, slaw, soup }

test "a week that keeps the rules gets its accounts" {
  week = Week.of(samples.small(), [pasta, soup]) else panic("the pasta takes just the 20 minutes")
  expect week.accounts.map(account => account.carried) == [100, 400, 100, 100]
  expect week.accounts.map(account => account.left) == [0, 0, 100, 100]
}

test "a week that breaks a rule is refused" {
  expect Week.of(samples.small(), [slaw, noodles]) is none  // peanuts
  expect Week.of(samples.small(), [slaw, slaw]) is none     // a repeat
  expect Week.of(samples.small(), [soup, pasta]) is none    // too slow for Monday
  expect Week.of(samples.small(), [pasta]) is none          // nothing on Tuesday
}
