// What the coordinator should look at before she prints.
import unicode
import ./clock { Time }
import ./custody { Leg }
import ./diary { Duty }
import ./handovers { Handover }
import ./plan { Cover, Plan, PostId, ShiftId, StopId, ThingId, VolunteerId }

// An unfilled duty. `dropout` is the name of whoever dropped out of it, if anyone did.
pub data Vacancy { duty: Duty, dropout: Text?, text: Text }

pub type About = volunteer(VolunteerId) | post(PostId) | thing(ThingId)
pub data Warning { about: About, text: Text }

pub fn vacancies(plan: Plan) -> List<Vacancy> {
  // No unfilled duty is left off the list.
  claim every id, shift in plan.shifts {
    shift.cover is :filled(_) or any vacancy in result { vacancy.duty == :shift(id) }
  }

  claim every id, stop in plan.stops {
    stop.holder is not some(:unfilled(_)) or any vacancy in result { vacancy.duty == :stop(id) }
  }

  // Nothing else is on it, nothing is on it twice, and each is under the name of whoever left it.
  claim every vacancy in result {
    match vacancy.duty {
      :shift(id) => is_left_by(plan.shifts.get(id)?.cover, vacancy.dropout)
      :stop(id) => is_left_by(plan.stops.get(id)?.holder, vacancy.dropout)
      :left_by(_) => false
    }
  }

  claim result.size
    == plan.shifts.keys().count(id => plan.shifts[id].cover is :unfilled(_))
      + plan.stops.keys().count(id => plan.stops[id].holder is some(:unfilled(_)))

  shifts = plan.shifts.keys().filter_map(id => vacant_shift(plan, id))
  prove shifts.size == plan.shifts.keys().count(id => plan.shifts[id].cover is :unfilled(_))
  stops = plan.stops.keys().filter_map(id => vacant_stop(plan, id))
  prove stops.size == plan.stops.keys().count(id => plan.stops[id].holder is some(:unfilled(_)))
  shifts + stops
}

spec fn is_left_by(cover: Cover?, dropout: Text?) -> Bool {
  match dropout {
    some(name) => name != "" and cover == :unfilled(name)
    none => cover == :unfilled("")
  }
}

fn vacant_shift(plan: Plan, id: ShiftId) -> Vacancy? {
  shift = try plan.shifts.get(id)
  if shift.cover is :filled(_) { return none }
  Vacancy {
    duty: :shift(id),
    dropout: shift.cover.dropout(),
    text: "Stand at {diary.for_shift(shift).describe(plan)}",
  }
}

fn vacant_stop(plan: Plan, id: StopId) -> Vacancy? {
  stop = try plan.stops.get(id)
  holder = try stop.holder
  if holder is :filled(_) { return none }
  ends = diary.for_duty(plan, :stop(id)).map(booking => booking.describe(plan))
  Vacancy {
    duty: :stop(id),
    dropout: holder.dropout(),
    text: "Carry {plan.thing_name(stop.thing)} from {ends.join(" to ")}",
  }
}

pub fn warnings(plan: Plan) -> List<Warning> {
  all = handovers.all(plan)
  plan.volunteers.keys().flat_map(who => clashes(plan, all, who))
    + namesakes(
      "volunteers",
      plan.volunteers.map((id, _) => (About.volunteer(id), plan.name_of(id))),
    )
    + namesakes("posts", plan.posts.map((id, _) => (About.post(id), plan.post_name(id))))
    + namesakes("things", plan.things.map((id, _) => (About.thing(id), plan.thing_name(id))))
    + plan.posts.keys().flat_map(post => empty_spells(plan, post))
    + plan.things.keys().flat_map(thing => loose_ends(plan, thing))
}

fn clashes(plan: Plan, all: [Handover], who: VolunteerId) -> List<Warning> {
  booked = diary.for_cover(plan, all, :filled(who))

  // One mistake often makes several bookings clash, and naming the first is enough to find it.
  for i, first in booked {
    second = booked[i + 1..].first_where(other => other.clashes_with(first)) else continue
    places = "{first.describe(plan)} and at {second.describe(plan)}"
    return [Warning { about: :volunteer(who), text: "{plan.name_of(who)} is needed at {places}." }]
  }

  []
}

fn namesakes(plural: Str, named: [(About, Text)]) -> List<Warning> {
  var seen = Set<Text>(), found = List<Warning>()
  for (about, name) in named {
    if not seen.add(unicode.name_key(name)) {
      found.push(Warning { about, text: "Two {plural} are called {name}." })
    }
  }

  found
}

// The times between a post's first shift and its last that no shift covers.
fn empty_spells(plan: Plan, post: PostId) -> List<Warning> {
  shifts = plan.shifts.values().filter(it => it.post == post).sorted_by(it => it.start)
  var covered_until: Time = shifts.first()?.start else return []
  var found = List<Warning>()
  for shift in shifts {
    if covered_until < shift.start {
      text = "{plan.post_name(post)} has no shift for {clock.span(covered_until, shift.start)}."
      found.push(Warning { about: :post(post), text })
    }

    covered_until = max(covered_until, shift.end)
  }

  found
}

fn loose_ends(plan: Plan, thing: ThingId) -> List<Warning> {
  legs = custody.route(plan, thing)
  var troubles = List<Text>()
  for i in 1..legs.size {
    if legs[i - 1].stop.holder is none { troubles.push(left_lying(plan, legs[i - 1], legs[i])) }
  }

  if legs.all(leg => leg.stop.holder is none) { troubles.push("is never picked up") }
  if legs.last() is some(last) and not last.is_put_away() { troubles.push("is never put away") }
  troubles.map(it => Warning { about: :thing(thing), text: "{plan.thing_name(thing)} {it}." })
}

fn left_lying(plan: Plan, leg: Leg, next: Leg) -> Text {
  lying = "lies unattended at {plan.post_name(leg.stop.post)} {leg.span()}"
  if leg.stop.post == next.stop.post { return lying }
  "{lying}, and nobody brings it to {plan.post_name(next.stop.post)}"
}
