import ./fete { ben, gate, gate_key, small_plan }

fn gaps(plan: Plan) -> List<(Time, Time?)> {
  route(plan, gate_key).filter(leg => leg.is_gap()).map(leg => (leg.stop.time, leg.until))
}

test "a thing that's passed along and then put away has no gap" {
  expect gaps(small_plan()).is_empty()
}

test "a dropout leaves a gap until the next holder" {
  var plan = small_plan()
  plan.remove_volunteer(ben)
  expect gaps(plan) == [(600, 750)]
}

test "a stop that's written last takes its place by time, and leaving a thing is a gap" {
  var plan = small_plan()
  plan.add_stop(Stop { thing: gate_key, time: 570, post: gate, holder: none })
  expect gaps(plan) == [(570, 600)]
}
