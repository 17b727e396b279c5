fn waits_of(times: [Duration]) -> Waits? {
  var tally = Tally.new()
  for waited in times {
    tally.add(:building(events.Building { request: "r", machine: "m", warm: true, waited }))
  }

  tally.wait_times()
}

test "waits are summed up in any order" {
  expect waits_of([]) is none
  expect waits_of([7s]) == Waits { mean: 7s, median: 7s, p95: 7s, longest: 7s }
  expect waits_of([9s, 0s, 2s, 1s]) == Waits { mean: 3s, median: 1s, p95: 9s, longest: 9s }
  expect waits_of(List.filled_by(100, i => 1s * (100 - i)))
    == Waits { mean: 50.5s, median: 50s, p95: 95s, longest: 100s }
}
