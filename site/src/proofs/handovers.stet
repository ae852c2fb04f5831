// The lemmas behind the claims on `all`.
part of handovers

proof fn end_is_called_for(plan: Plan, shift: Shift) {
  require plan.posts.has(shift.post) and plan.shifts.values().has(shift)
  claim has_end(plan, shift, called_for(plan))

  shifts = shifts_at(plan, shift.post)
  prove shifts.has(shift)
  if shifts.find(shift) is some(index) {
    relief_is_on_duty(shifts, index)
    end = shift_ends(shifts)[index]
    prove plan.posts.keys().flat_map(post => shift_ends(shifts_at(plan, post))).has(end)
    prove end.from == end.to or called_for(plan).has(end)
  }
}

proof fn relief_is_on_duty(shifts: [Shift], index: Int) {
  require 0 <= index < shifts.size
  claim is_change_of_shift(shifts, shift_ends(shifts)[index])
}

proof fn only_the_planned_is_called_for(plan: Plan) {
  claim every handover in called_for(plan) { is_planned(plan, handover) }

  prove every post in plan.posts.keys() {
    every end in shift_ends(shifts_at(plan, post)) { is_planned(plan, end) }
  } by {
    ends_are_planned(plan, post)
  }

  prove every thing in plan.things.keys() {
    every pass in passes_along(custody.route(plan, thing)) { is_planned(plan, pass) }
  }
}

proof fn ends_are_planned(plan: Plan, post: PostId) {
  claim every end in shift_ends(shifts_at(plan, post)) { is_planned(plan, end) }

  shifts = shifts_at(plan, post)
  prove every i in 0..shifts.size { is_planned(plan, shift_ends(shifts)[i]) } by {
    relief_is_on_duty(shifts, i)
  }
}
