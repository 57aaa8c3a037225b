import ./helpers { day, days, link }

fn forecast_beside(rival: Block, block: Block) -> Forecast? {
  var plan = Plan { ..Plan.empty(1), spots: 1 }
  plan.stack.put(rival, day(5))
  forecast(plan, block, day(5))
}

test "a forecast says how much of what's left of a run is in a top spot" {
  rival = link(1, starts: 3, ends: 8, priority: :high)
  expect forecast_beside(rival, link(2, starts: 8))?.share == :throughout
  expect forecast_beside(rival, link(2, ends: 9))?.share == :partly
  expect forecast_beside(rival, link(2, ends: 8))?.share == :crowded_out
  expect forecast_beside(rival, link(2, ends: 5))?.share == :already_over
}

test "a forecast counts the handover" {
  expect forecast_beside(link(1, ends: 8), link(2, ends: 9, replaces: 1))
    == Forecast { run: days(8, 9), share: :throughout }
}
