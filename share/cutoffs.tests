const deadline: Deadline = Moment.from_seconds(1_800_000_000)

test "a cutoff is the deadline minus notice and travel" {
  expect Needs { notice: 6, travel: 2.25 }.cutoff(deadline) == deadline - 8h - 15m
  expect Needs { notice: 0, travel: 0 }.cutoff(deadline) == deadline
  expect Needs { notice: 720, travel: 720 }.cutoff(deadline) == deadline - 24h * 60
}

test "a boat that's asked at its cutoff arrives at the deadline, and any later is too late" (
  needs: Needs,
) {
  cutoff = needs.cutoff(deadline)
  expect needs.arrival(cutoff) == deadline
  expect needs.is_in_time(cutoff, deadline)
  expect not needs.is_in_time(cutoff + 1us, deadline)
}
