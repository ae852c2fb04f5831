// A handover is one record that both people's slips are written from. It passes on either a post,
// when one shift relieves another, or a thing.
import ./clock { Time }
import ./custody
import ./plan { Cover, Plan, PostId, Shift, ThingId, VolunteerId }

pub type Subject = post | thing(ThingId)

// `from` is none when a thing is picked up from where it lies. `to` is none when a thing is put
// down, or a shift ends with nobody to relieve it.
pub data Handover { subject: Subject, time: Time, post: PostId, from: Cover?, to: Cover? }

pub fn Handover.involves(self, who: VolunteerId) -> Bool {
  @from == :filled(who) or @to == :filled(who)
}

// Each thing's handovers are together, in the order of its route. A slip's order relies on that.
pub fn all(plan: Plan) -> List<Handover> {
  // A thing never changes hands without a handover.
  claim every thing, _ in plan.things { has_every_pass(plan, thing, result) }

  reliefs = plan.posts.keys().flat_map(post => of_post(plan, post))
  passes = plan.things.keys().flat_map(thing => of_thing(plan, thing))
  prove every thing, _ in plan.things {
    every handover in of_thing(plan, thing) { passes.has(handover) }
  }

  prove every thing, _ in plan.things { has_every_pass(plan, thing, passes) }

  // Someone who stays on, or keeps a thing, doesn't hand over to themselves.
  (reliefs + passes).filter(handover => handover.from != handover.to)
}

spec fn has_every_pass(plan: Plan, thing: ThingId, handovers: [Handover]) -> Bool {
  legs = custody.route(plan, thing)
  every i in 1..legs.size {
    (from, stop) = (legs[i - 1].stop.holder, legs[i].stop)
    from == stop.holder or handovers.has(Handover {
      subject: :thing(thing),
      time: stop.time,
      post: stop.post,
      from,
      to: stop.holder,
    })
  }
}

fn of_thing(plan: Plan, thing: ThingId) -> List<Handover> {
  claim has_every_pass(plan, thing, result)

  legs = custody.route(plan, thing)
  List.filled_by(legs.size, i => Handover {
    subject: :thing(thing),
    time: legs[i].stop.time,
    post: legs[i].stop.post,
    from: if i == 0 { none } else { legs[i - 1].stop.holder },
    to: legs[i].stop.holder,
  })
}

fn of_post(plan: Plan, post: PostId) -> List<Handover> {
  shifts = plan.shifts.values().filter(shift => shift.post == post)
  List.filled_by(shifts.size, i => Handover {
    subject: :post,
    time: shifts[i].end,
    post,
    from: shifts[i].cover,
    to: relief(shifts, i),
  })
}

// Finds who relieves one of a post's shifts. Several people who leave together are paired with
// those who arrive in the order they were written, and the last to arrive relieves any left over.
fn relief(shifts: [Shift], index: Size) -> Cover? {
  require index < shifts.size

  // Nobody is told to wait for a relief who won't be on duty when they leave.
  claim result is none or any next in shifts {
    result == next.cover and next.start <= shifts[index].end < next.end
  }

  leaving = shifts[index]
  if stays_on(shifts, leaving) { return leaving.cover }
  arriving = arrivals(shifts, leaving)
  turn = shifts[..index].count(other => other.end == leaving.end and not stays_on(shifts, other))
  (arriving.get(turn) else try arriving.last()).cover
}

// Those who start just as a shift ends, or failing that, those who came during it and stay longer.
fn arrivals(shifts: [Shift], leaving: Shift) -> List<Shift> {
  later = shifts.filter(next => {
    follows(next, leaving) and not shifts.any(earlier => continues(next, earlier))
  })

  on_the_dot = later.filter(next => next.start == leaving.end)
  if on_the_dot.is_empty() { later } else { on_the_dot }
}

fn stays_on(shifts: [Shift], shift: Shift) -> Bool { shifts.any(next => continues(next, shift)) }

// A dropout's shifts still count as one person's, or everyone else would be paired afresh.
fn continues(next: Shift, shift: Shift) -> Bool {
  shift.cover != :unfilled("") and next.cover == shift.cover and follows(next, shift)
}

fn follows(next: Shift, shift: Shift) -> Bool { shift.start < next.start <= shift.end < next.end }

// A dropout changes no relief at a post, except that those they were to give become unfilled.
pub proof fn dropout_keeps_reliefs(
  before: [Shift],
  after: [Shift],
  who: VolunteerId,
  name: Text,
  index: Size,
) {
  // Two dropouts with the very same name can't be told apart.
  require name != "" and every shift in before { shift.cover != :unfilled(name) }
  require after == before.map(shift => vacated_shift(shift, who, name)) and index < before.size
  claim relief(after, index) == relief(before, index).map(cover => vacated(cover, who, name))

  // The same shifts run on into each other.
  prove every i in 0..before.size {
    every j in 0..before.size {
      continues(after[i], after[j]) == continues(before[i], before[j])
    }
  }

  prove every i in 0..before.size { stays_on(after, after[i]) == stays_on(before, before[i]) }
  prove every i in 0..before.size {
    after.any(it => continues(after[i], it)) == before.any(it => continues(before[i], it))
  }

  // So this one has the same turn among those who leave, and the same arrivals to choose from.
  leaving = before[index]
  prove after[..index].count(it => it.end == leaving.end and not stays_on(after, it))
    == before[..index].count(it => it.end == leaving.end and not stays_on(before, it))
  filter_after_map(
    before,
    shift => vacated_shift(shift, who, name),
    next => follows(next, leaving) and not before.any(it => continues(next, it)),
    next => follows(next, leaving) and not after.any(it => continues(next, it)),
  )
  filter_after_map(
    before.filter(next => follows(next, leaving) and not before.any(it => continues(next, it))),
    shift => vacated_shift(shift, who, name),
    next => next.start == leaving.end,
    next => next.start == leaving.end,
  )
  prove arrivals(after, leaving)
    == arrivals(before, leaving).map(it => vacated_shift(it, who, name))
  prove arrivals(after, after[index]) == arrivals(after, leaving)
}

spec fn vacated_shift(shift: Shift, who: VolunteerId, name: Text) -> Shift {
  Shift { ..shift, cover: vacated(shift.cover, who, name) }
}

spec fn vacated(cover: Cover, who: VolunteerId, name: Text) -> Cover {
  if cover == :filled(who) { :unfilled(name) } else { cover }
}

proof fn filter_after_map(
  shifts: [Shift],
  change: fn(Shift) -> Shift,
  keep: fn(Shift) -> Bool,
  keep_changed: fn(Shift) -> Bool,
) {
  require every shift in shifts { keep_changed(change(shift)) == keep(shift) }
  claim shifts.map(change).filter(keep_changed) == shifts.filter(keep).map(change)
}
