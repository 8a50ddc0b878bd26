const misfire = Source { version: "a", code: "P0300" }

const january = 12 * 1970

fn in_january(episodes: Int, rated: Int = 0) -> List<Count> {
  [Count { month: january, episodes, rated }]
}

fn reported_after(delays: [Duration]) -> Episodes {
  var episodes = Episodes {}
  for delay in delays { episodes.report(misfire, Moment.epoch() + delay) }
  episodes
}

test "reports within a day of the first are one episode" {
  expect reported_after([0s, 0s, 1h, 24h - 1us]).counts() == [(misfire, in_january(1)[..])]
  expect reported_after([0s, 24h]).counts() == [(misfire, in_january(2)[..])]
}

test "a fault on every trip has more episodes than a weekly one" {
  constant = reported_after(List.filled_by(28 * 4, trip => 6h * trip))
  weekly = reported_after(List.filled_by(4, week => 168h * week))
  expect constant.counts()[0].1 == in_january(28) and weekly.counts()[0].1 == in_january(4)
}

test "another code or version begins an episode of its own" {
  var episodes = reported_after([0s])
  other = each(Source { ..misfire, code: "U0100" }, Source { ..misfire, version: "b" })
  episodes.report(other, Moment.epoch() + 1m)
  expect episodes.counts() == [(misfire, in_january(1)[..]), (other, in_january(1)[..])]
}

test "an episode is rated once, if its own stretch goes to its version" {
  var episodes = reported_after([0s])
  owner: Version? = each(some("a"), some("b"), none)
  episodes.close_stretch(owner, has_moved: true)
  episodes.close_stretch("a", has_moved: true)
  expect episodes.counts()[0].1 == in_january(1, rated: if owner == some("a") { 1 } else { 0 })
}

test "an episode with no known version is never rated" {
  var episodes = Episodes {}
  episodes.report(Source { version: none, code: "P0300" }, Moment.epoch())
  episodes.close_stretch(none, has_moved: true)
  expect episodes.counts()[0].1 == in_january(1, rated: 0)
}

test "an episode belongs to the month in which it began, and the next month doesn't restart it" {
  last_hour = 24h * 31 - 1h
  expect reported_after([last_hour, last_hour + 2h]).counts()[0].1 == in_january(1)
  expect reported_after([last_hour, last_hour + 24h]).counts()[0].1
    == in_january(1) + [Count { month: january + 1, episodes: 1 }]
}
