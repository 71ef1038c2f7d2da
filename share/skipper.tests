import ./cutoffs { Hours }

const deadline: Deadline = Moment.from_seconds(1_800_000_000)

fn listed(id: Str, notice: Hours, travel: Hours, answer: Answer = :not_called) -> Skipper {
  needs = Needs { notice, travel }
  Skipper { id, profile: Profile { name: "A skipper", boat: "A boat", needs }, answer }
}

// Neither their notice nor their travel alone gives the order of their cutoffs.
fn fleet() -> List<Skipper> {
  [
    listed("6h", 5, 1),
    listed("1h", 0.5, 0.5, :refused),
    listed("9h", 2, 7, :maybe),
    listed("4h", 1, 3),
    listed("also 6h", 3, 3, :yes),
  ]
}

fn order_at(time_left: Duration) -> List<Text> {
  call_order(fleet(), deadline, deadline - time_left).map(skipper => copy skipper.id)
}

test "skippers are rung by cutoff, and drop out as theirs passes" {
  expect order_at(9h) == ["9h", "6h", "also 6h", "4h"]
  expect order_at(9h - 1ms) == ["6h", "also 6h", "4h"]
  expect order_at(3h).is_empty()
}

test "a skipper who has refused isn't the final option, however quick their boat" {
  expect final_option(fleet(), deadline, deadline - each(20h, 4h))?.id == "4h"
  expect final_option(fleet(), deadline, deadline - 3h) is none
  expect final_option([], deadline, deadline - 20h) is none
}
