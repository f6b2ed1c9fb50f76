import ./fixtures { plan_of }

test "an answer that arrives after the question has changed isn't shown" {
  (before, after) = (plan_of(["MATH101"]), plan_of(["MATH101", "MATH101 L1"]))
  var board = Board.new(tasks.Notify.new())
  _ = board.tally_for(before.offered)
  _ = board.tally_for(after.offered)
  board.answer(before.offered, tally_of(before.term, before.offered))
  expect board.tally_for(after.offered) is :pending
}

test "the latest question is answered, however they interleave with the counting" (
  steps: List<(u8, u8)>,
) {
  plans = [plan_of([]), plan_of(["MATH101"]), plan_of(["MATH101", "CHEM101"])]
  changed = tasks.Notify.new()
  with Tallies = Board.new(changed) {
    tasks.cancel_when(
      () => {
        for (pick, pause) in steps.first_items(10) {
          plan = plans[pick % plans.size]
          expected = tally_of(plan.term, plan.offered)
          shown = Tallies.tally_for(plan.offered)
          expect shown is :pending or shown == expected
          if pause % 3 == 1 { _ = tasks.sleep(1us) }
          if pause % 3 == 2 {
            expect changed.wait_until(1m, () => Tallies.tally_for(plan.offered) == expected)
          }
        }
      },
      () => keep_counting(plans[0].term, changed),
    )
  }
}
