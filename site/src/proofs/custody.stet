// What moving someone's duties does to a thing's route.
part of custody

// A dropout or a stand-in changes who holds a thing, and never the order of its stops.
pub proof fn moving_duties_keeps_route(
  before: Plan,
  after: Plan,
  from: Cover,
  to: Cover,
  thing: ThingId,
) {
  require moves_duties(before, after, from, to)
  claim route(after, thing)
    == route(before, thing).map(leg => Leg { ..leg, stop: leg.stop.moved(from, to) })

  (old_ids, new_ids) =
    (route(before, thing).map(leg => leg.id), route(after, thing).map(leg => leg.id))
  route_is_sorted(before, thing)
  route_is_sorted(after, thing)
  prove every id: StopId { turn_of(after, id) == turn_of(before, id) }
  prove every id: StopId { after.stops.get(id)?.thing == before.stops.get(id)?.thing }
  same_members_sorted(
    new_ids,
    old_ids,
    (one, other) => turn_of(before, one) < turn_of(before, other),
  )
  prove every i, leg in route(before, thing) {
    route(after, thing)[i].id == leg.id and route(after, thing)[i].stop == leg.stop.moved(from, to)
  }

  prove every i in 1..old_ids.size {
    route(after, thing)[i - 1].until == route(before, thing)[i - 1].until
  }
}

spec fn turn_of(plan: Plan, id: StopId) -> (Int, Int) {
  (plan.stops.get(id)?.time else 0, plan.stops.keys().find(id) else 0)
}

proof fn route_is_sorted(plan: Plan, thing: ThingId) {
  spec ids = route(plan, thing).map(leg => leg.id)
  claim every i in 1..ids.size { turn_of(plan, ids[i - 1]) < turn_of(plan, ids[i]) }
  claim every id: StopId { ids.has(id) == (plan.stops.get(id)?.thing == thing) }

  prove every i, id in plan.stops.keys() { plan.stops.keys().find(id) == i }
}
