// Finds the shifts that handovers already go with, in a plan that was written without ties.
import ./custody
import ./plan {
  Cover, Plan, Shift, ShiftId, Stop, Tie, agrees, differ_only_in_ties, simply_unfilled,
}

// Returns how many it tied.
pub fn tie_all(edit plan: Plan) -> Int {
  claim only_adds_ties(old plan, plan)

  proof maps_go_by_entries()
  written = copy plan
  for thing in written.things.keys() {
    invariant only_adds_ties(written, plan)

    legs = custody.route(written, thing)
    for i, leg in legs {
      invariant only_adds_ties(written, plan)

      if written.ties.has(leg.id) { continue }
      giver = if i == 0 { none } else { legs[i - 1].stop.holder }
      if first_fit(written, leg.stop, giver) is some(tie) { plan.tie(leg.id, tie) }
    }
  }

  plan.ties.size - written.ties.size
}

// No time, place or holder changes, and nor does a tie that was already there.
spec fn only_adds_ties(before: Plan, after: Plan) -> Bool {
  differ_only_in_ties(before, after) and every id, tie in before.ties { after.ties.get(id) == tie }
}

// `giver` is whoever had the thing before.
fn first_fit(plan: Plan, stop: Stop, giver: Cover?) -> Tie? {
  claim if result is some(tie) {
    plan.shifts.has(tie.shift) and agrees(stop, plan.shifts[tie.shift], tie.way)
  }

  if only_shift(plan, stop.holder, it => it.start == stop.time and it.post == stop.post)
      is some(shift) {
    return Tie { shift, way: :as_it_starts }
  }

  if only_shift(plan, stop.holder, _ => true) is some(shift) {
    return Tie { shift, way: :holder_only }
  }

  shift = try only_shift(plan, giver, it => it.end == stop.time and it.post == stop.post)
  Tie { shift, way: :as_it_ends }
}

// A dropout counts as a person, but a duty that's simply unfilled is nobody's.
fn only_shift(plan: Plan, person: Cover?, fits: fn(Shift) -> Bool) -> ShiftId? {
  if person == simply_unfilled { return none }
  [only] = plan.shifts.keys()
      .filter(id => plan.shifts[id].cover == person and fits(plan.shifts[id]))
    else return none
  only
}
