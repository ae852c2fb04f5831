// Who holds a thing at each moment of the day.
import ./clock { Time }
import ./plan { Cover, Plan, Stop, StopId, ThingId, moves_duties }

part proofs/custody

// The stretch from one stop until the next. The last one has no end.
pub data Leg { key id: StopId, stop: Stop, until: Time? }

// A thing's stops in order of time. Those at the same minute stay in the order they were written.
pub fn route(plan: Plan, thing: ThingId) -> List<Leg> {
  claim every id, stop in plan.stops {
    stop.thing != thing or any leg in result { leg.id == id and leg.stop == stop }
  }

  claim every leg in result {
    leg.stop.thing == thing and plan.stops.get(leg.id) == leg.stop
  }

  // Each leg ends as the next begins, so no minute is left out or has two holders.
  claim every i in 1..result.size {
    result[i - 1].stop.time <= result[i].stop.time and result[i - 1].until == result[i].stop.time
  }

  claim result.last()?.until is none
  claim result.size == plan.stops.values().count(stop => stop.thing == thing)

  claim every i in 1..result.size {
    result[i - 1].stop.time < result[i].stop.time
      or appears_before(plan.stops.keys(), result[i - 1].id, result[i].id)
  }

  // Wherever Follow shows no gap, someone who's still in the plan has the thing, until it's put
  // away.
  claim every i, leg in result {
    leg.is_gap() or match leg.stop.holder {
      some(:filled(who)) => plan.volunteers.has(who)
      some(:unfilled(_)) => false
      none => i == result.size - 1
    }
  }

  ids = plan.stops.keys()
    .filter(id => plan.stops[id].thing == thing)
    .sorted_by(id => plan.stops[id].time)
  spec written = plan.stops.keys().filter(id => plan.stops[id].thing == thing)
  prove every j in 0..written.size {
    every i in 0..j { appears_before(plan.stops.keys(), written[i], written[j]) }
  }

  prove every i in 1..ids.size {
    plan.stops[ids[i - 1]].time < plan.stops[ids[i]].time
      or appears_before(written, ids[i - 1], ids[i])
  }

  List.filled_by(ids.size, i => Leg {
    id: ids[i],
    stop: plan.stops[ids[i]],
    until: if i + 1 < ids.size { plan.stops[ids[i + 1]].time } else { none },
  })
}

// The things whose stops come in another order after an edit.
pub fn reordered(before: Plan, after: Plan) -> List<ThingId> {
  before.things.keys().filter(
    thing => route(before, thing).map(leg => leg.id) != route(after, thing).map(leg => leg.id)
  )
}

// Nobody holds the thing, either because the duty is unfilled or because it's left lying somewhere
// until later. Being put away at the end of its day isn't a gap.
pub fn Leg.is_gap(self) -> Bool {
  claim result == match @stop.holder {
    some(:filled(_)) => false
    some(:unfilled(_)) => true
    none => @until is not none
  }

  @stop.holder is not some(:filled(_)) and not @is_put_away()
}

pub fn Leg.is_put_away(self) -> Bool { @stop.holder is none and @until is none }

pub fn Leg.span(self) -> Text {
  if @until is some(end) { clock.span(@stop.time, end) } else { "from {clock.text(@stop.time)}" }
}
