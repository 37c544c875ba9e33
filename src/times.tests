import ./scenes { during, moment_at, on_march_2 }

test "times start on each quarter hour from now on, and end within their window" {
  windows = [during("08:00", "10:00"), during("13:01", "13:59"), during("15:00", "15:29")]
  expect within(windows, 30m, moment_at("09:15"))
    == [during("09:15", "09:45"), during("09:30", "10:00"), during("13:15", "13:45")]
  expect within(windows, 30m, moment_at("09:15") + 1us)
    == [during("09:30", "10:00"), during("13:15", "13:45")]
  expect within(windows, 45m + 1us, moment_at("09:15")) == []
}

test "fewest relays come first, then ready, then earliest, and no listed times overlap" {
  items = [
    Item { time: on_march_2(8, 10), status: :ready, relays: 1 },
    Item { time: on_march_2(10, 12), status: :short_handed, relays: 0 },
    Item { time: on_march_2(15, 17), status: :ready, relays: 0 },
    Item { time: on_march_2(14, 16), status: :ready, relays: 0 },
    Item { time: on_march_2(13, 15), status: :ready, relays: 0 },
    Item { time: on_march_2(12, 14), status: :short_handed, relays: 0 },
  ]

  expect best(items, 20) == [items[4], items[2], items[1], items[0]]
  expect best(items, 2) == [items[4], items[2]]
}
