// The lemmas behind the claims on `all` and `on_slips`.
part of handovers

proof fn end_is_called_for(plan: Plan, shift: Shift) {
  require plan.posts.has(shift.post) and plan.shifts.values().has(shift)
  claim has_end(plan, shift, called_for(plan))

  shifts = shifts_at(plan, shift.post)
  if shifts.find(shift) is some(index) {
    relief_is_on_duty(shifts, index)
    end = shift_ends(shifts)[index]
    prove plan.posts.keys().flat_map(post => shift_ends(shifts_at(plan, post))).has(end)
  }
}

proof fn stop_is_called_for(plan: Plan, id: StopId, stop: Stop) {
  require plan.stops.get(id) == stop
  claim has_stop(called_for(plan), stop)

  legs = custody.route(plan, stop.thing)
  if legs.find_where(leg => leg.stop == stop) is some(index) {
    pass = passes_along(legs)[index]
    prove plan.things.keys().has(stop.thing) and passes_along(legs).has(pass)
    prove plan.things.keys().flat_map(thing => passes_along(custody.route(plan, thing))).has(pass)
  }
}

proof fn every_stop_is_worth_a_line(plan: Plan) {
  claim has_every_stop(plan, worth_a_line(called_for(plan)))

  prove every id, stop in plan.stops { has_stop(worth_a_line(called_for(plan)), stop) } by {
    stop_is_called_for(plan, id, stop)
  }
}

proof fn relief_is_on_duty(shifts: [Shift], index: Int) {
  require 0 <= index < shifts.size
  claim is_change_of_shift(shifts, shift_ends(shifts)[index])
}

proof fn only_the_planned_is_called_for(plan: Plan) {
  claim every handover in called_for(plan) { is_planned(plan, handover) }

  prove every post in plan.posts.keys() {
    every end in shift_ends(shifts_at(plan, post)) { is_planned(plan, end) }
  } by {
    ends_are_planned(plan, post)
  }

  prove every thing in plan.things.keys() {
    every pass in passes_along(custody.route(plan, thing)) { is_planned(plan, pass) }
  }
}

proof fn ends_are_planned(plan: Plan, post: PostId) {
  claim every end in shift_ends(shifts_at(plan, post)) { is_planned(plan, end) }

  shifts = shifts_at(plan, post)
  prove every i in 0..shifts.size { is_planned(plan, shift_ends(shifts)[i]) } by {
    relief_is_on_duty(shifts, i)
  }
}

proof fn called_for_is_in_route_order(plan: Plan) {
  claim is_in_route_order(called_for(plan))

  ends = plan.posts.keys().flat_map(post => shift_ends(shifts_at(plan, post)))
  things = plan.things.keys()
  routes_are_in_order(plan, ends, things)
  skipping_keeps_route_order(
    ends + things.flat_map(thing => passes_along(custody.route(plan, thing))),
    is_attended,
  )
}

proof fn routes_are_in_order(plan: Plan, ends: [Handover], things: [ThingId]) {
  spec whole = ends + things.flat_map(thing => passes_along(custody.route(plan, thing)))

  require every end in ends { end.subject == :post }
  require every j in 0..things.size {
    every i in 0..j { things[i] != things[j] }
  }

  claim is_in_route_order(whole)

  if things.last() is some(last) {
    others = things[..things.size - 1]
    routes_are_in_order(plan, ends, others)
    earlier = ends + others.flat_map(thing => passes_along(custody.route(plan, thing)))
    passes = passes_along(custody.route(plan, last))
    route_is_in_order(plan, last)
    joining_keeps_route_order(earlier, passes, :thing(last))
  }
}

proof fn route_is_in_order(plan: Plan, thing: ThingId) {
  spec legs = custody.route(plan, thing)
  claim is_in_route_order(passes_along(legs))
  claim every pass in passes_along(legs) { pass.subject == :thing(thing) }

  prove every j in 0..legs.size {
    every i in 0..j { legs[i].stop.time <= legs[j].stop.time }
  }
}

proof fn joining_keeps_route_order(earlier: [Handover], passes: [Handover], subject: Subject) {
  require is_in_route_order(earlier) and every it in earlier { it.subject != subject }
  require is_in_route_order(passes) and every it in passes { it.subject == subject }
  claim is_in_route_order(earlier + passes)
}

proof fn skipping_keeps_route_order(handovers: [Handover], keep: fn(Handover) -> Bool) {
  spec kept = handovers.filter(keep)

  require is_in_route_order(handovers) and every it in handovers { keep(it) or it.from == it.to }

  claim is_in_route_order(kept)
  claim if handovers.last() is some(last) and last.subject != :post {
    holder_after(kept, last.subject) == last.to
  }

  filter_keeps_things_together(handovers, keep)
  if handovers.last() is some(last) {
    earlier = handovers[..handovers.size - 1]
    skipping_keeps_route_order(earlier, keep)
    kept_earlier = earlier.filter(keep)
    prove last.subject == :post or last.from == holder_after(kept_earlier, last.subject)
  }
}

pub proof fn filter_keeps_things_together(handovers: [Handover], keep: fn(Handover) -> Bool) {
  require has_things_together(handovers)
  claim has_things_together(handovers.filter(keep))
}
