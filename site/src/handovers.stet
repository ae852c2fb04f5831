// A handover is one record that both people's slips are written from. It passes on either a post,
// when one shift relieves another, or a thing.
import ./clock { Time }
import ./custody { Leg }
import ./plan {
  Cover, Plan, PostId, Shift, Stop, StopId, ThingId, VolunteerId, drops_out, simply_unfilled,
}
import ./proofs/lists { filter_after_map, flat_map_after_map }

part proofs/dropout_handovers
part proofs/handovers

pub type Subject = post | thing(ThingId)

// `from` is none when a thing is picked up from where it lies. `to` is none when a thing is put
// down, or a shift ends with nobody to relieve it. They're the same at a stop where a thing stays
// with its holder.
pub data Handover { subject: Subject, time: Time, post: PostId, from: Cover?, to: Cover? }

pub fn Handover.involves(self, who: VolunteerId) -> Bool {
  @from == :filled(who) or @to == :filled(who)
}

pub fn Handover.shares_thing_and_minute(self, other: Handover) -> Bool {
  @subject == other.subject and @time == other.time
}

pub fn all(plan: Plan) -> List<Handover> {
  // There's one for each shift's end and each stop on a thing's route, and nothing more.
  claim result == called_for(plan)

  // A thing never reaches or leaves a stop in someone's hands without a handover, and its first
  // holder is told to pick it up.
  claim every thing, _ in plan.things { has_every_pass(plan, thing, result) }
  claim every thing, _ in plan.things { has_first_pick_up(plan, thing, result) }

  // Nobody is left at a post with no word of when to go.
  claim every _, shift in plan.shifts { has_end(plan, shift, result) }

  // Nobody is sent to a handover that the plan doesn't give them.
  claim every handover in result { is_attended(handover) and is_planned(plan, handover) }

  // A slip's order relies on this.
  claim is_in_route_order(result)

  reliefs = plan.posts.keys().flat_map(post => of_post(plan, post))
  passes = plan.things.keys().flat_map(thing => of_thing(plan, thing))
  prove every thing, _ in plan.things {
    every handover in of_thing(plan, thing) { passes.has(handover) }
  }

  prove every thing, _ in plan.things { has_every_pass(plan, thing, passes) }
  prove every _, shift in plan.shifts { has_end(plan, shift, called_for(plan)) } by {
    end_is_called_for(plan, shift)
  }

  proof only_the_planned_is_called_for(plan)
  proof called_for_is_in_route_order(plan)

  // Nobody relieves themselves, but someone who keeps a thing still has to bring it to the stop.
  (reliefs + passes).filter(it => it.from != it.to or (it.subject != :post and it.to is not none))
}

// The handovers that get a line. Nobody is told to have a thing with them in a minute when they
// also get it or part with it.
pub fn on_slips(plan: Plan) -> List<Handover> {
  claim result == worth_a_line(called_for(plan))
  claim has_every_stop(plan, result)

  // A slip's order relies on these.
  claim is_in_route_order(result) and has_none_to_spare(result)

  whole = all(plan)
  proof every_stop_is_worth_a_line(plan)
  proof skipping_keeps_route_order(whole, it => not goes_without_saying(whole, it))
  whole.filter(it => {
    it.from != it.to or not whole.any(other => {
      other.shares_thing_and_minute(it)
        and other.from != other.to
        and (other.from == it.to or other.to == it.to)
    })
  })
}

pub spec fn called_for(plan: Plan) -> [Handover] {
  ends = plan.posts.keys().flat_map(post => shift_ends(shifts_at(plan, post)))
  passes = plan.things.keys().flat_map(thing => passes_along(custody.route(plan, thing)))
  (ends + passes).filter(is_attended)
}

// All are, but for a shift whose volunteer stays on, and a thing that goes on lying somewhere.
pub spec fn is_attended(handover: Handover) -> Bool {
  match handover.subject {
    :post => handover.from != handover.to
    :thing(_) => handover.from is not none or handover.to is not none
  }
}

pub spec fn worth_a_line(handovers: [Handover]) -> [Handover] {
  handovers.filter(it => not goes_without_saying(handovers, it))
}

// A thing stays with someone who also gets it or parts with it in that minute.
pub spec fn goes_without_saying(handovers: [Handover], kept: Handover) -> Bool {
  kept.from == kept.to and any other in handovers {
    other.subject == kept.subject
      and other.time == kept.time
      and (other.from == kept.to) != (other.to == kept.to)
  }
}

pub spec fn has_none_to_spare(handovers: [Handover]) -> Bool {
  every it in handovers { is_attended(it) and not goes_without_saying(handovers, it) }
}

// Whoever has a thing at a stop has a handover of it in that minute.
pub spec fn has_every_stop(plan: Plan, handovers: [Handover]) -> Bool {
  opaque
  every _, stop in plan.stops { has_stop(handovers, stop) }
}

pub spec fn has_stop(handovers: [Handover], stop: Stop) -> Bool {
  stop.holder is none or any it in handovers {
    it.subject == :thing(stop.thing)
      and it.time == stop.time
      and (it.from == stop.holder or it.to == stop.holder)
  }
}

pub spec fn shifts_at(plan: Plan, post: PostId) -> [Shift] {
  plan.shifts.values().filter(shift => shift.post == post)
}

pub spec fn shift_ends(shifts: [Shift]) -> [Handover] {
  range_list(0, shifts.size).map(i => Handover {
    subject: :post,
    time: shifts[i].end,
    post: shifts[i].post,
    from: shifts[i].cover,
    to: due_relief(shifts, i),
  })
}

pub spec fn passes_along(legs: [Leg]) -> [Handover] {
  range_list(0, legs.size).map(i => Handover {
    subject: :thing(legs[i].stop.thing),
    time: legs[i].stop.time,
    post: legs[i].stop.post,
    from: if i == 0 { none } else { legs[i - 1].stop.holder },
    to: legs[i].stop.holder,
  })
}

// Each thing's handovers are together and in order of time. The first picks it up, and each of the
// others takes it from whoever the one before gave it to.
pub spec fn is_in_route_order(handovers: [Handover]) -> Bool {
  opaque
  has_things_together(handovers) and every i, handover in handovers {
    handover.subject == :post or handover.from == holder_after(handovers[..i], handover.subject)
  }
}

pub spec fn has_things_together(handovers: [Handover]) -> Bool {
  every last in 0..handovers.size {
    every first in 0..last {
      if pass_one_thing(handovers[first], handovers[last]) {
        handovers[first].time <= handovers[last].time
          and every i in first..last { handovers[i].subject == handovers[last].subject }
      }
    }
  }
}

pub spec fn pass_one_thing(one: Handover, other: Handover) -> Bool {
  one.subject != :post and one.subject == other.subject
}

pub spec fn holder_after(handovers: [Handover], subject: Subject) -> Cover? {
  last = try handovers.last()
  if last.subject == subject { last.to } else { none }
}

spec fn has_first_pick_up(plan: Plan, thing: ThingId, handovers: [Handover]) -> Bool {
  stop = custody.route(plan, thing).first()?.stop else return true
  stop.holder is none or handovers.has(Handover {
    subject: :thing(thing),
    time: stop.time,
    post: stop.post,
    from: none,
    to: stop.holder,
  })
}

// A shift's end goes unannounced only if its volunteer is still on duty there afterward.
spec fn has_end(plan: Plan, shift: Shift, handovers: [Handover]) -> Bool {
  shift.cover is :unfilled(_)
    or (any next in shifts_at(plan, shift.post) {
      next.cover == shift.cover and next.start <= shift.end < next.end
    })
    or any it in handovers {
      it.subject == :post
        and it.time == shift.end
        and it.post == shift.post
        and it.from == shift.cover
    }
}

spec fn is_planned(plan: Plan, handover: Handover) -> Bool {
  match handover.subject {
    :post => is_change_of_shift(shifts_at(plan, handover.post), handover)
    :thing(thing) => any _, stop in plan.stops {
      stop == Stop { thing, time: handover.time, post: handover.post, holder: handover.to }
    }
  }
}

spec fn is_change_of_shift(shifts: [Shift], handover: Handover) -> Bool {
  (any shift in shifts { handover.from == shift.cover and handover.time == shift.end })
    and (handover.to is none or any next in shifts {
      handover.to == next.cover and next.start <= handover.time < next.end
    })
}

spec fn has_every_pass(plan: Plan, thing: ThingId, handovers: [Handover]) -> Bool {
  legs = custody.route(plan, thing)
  every i in 1..legs.size {
    (from, stop) = (legs[i - 1].stop.holder, legs[i].stop)
    (from is none and stop.holder is none) or handovers.has(Handover {
      subject: :thing(thing),
      time: stop.time,
      post: stop.post,
      from,
      to: stop.holder,
    })
  }
}

fn of_thing(plan: Plan, thing: ThingId) -> List<Handover> {
  claim result == passes_along(custody.route(plan, thing))
  claim has_every_pass(plan, thing, result)

  legs = custody.route(plan, thing)
  List.filled_by(legs.size, i => Handover {
    subject: :thing(thing),
    time: legs[i].stop.time,
    post: legs[i].stop.post,
    from: if i == 0 { none } else { legs[i - 1].stop.holder },
    to: legs[i].stop.holder,
  })
}

fn of_post(plan: Plan, post: PostId) -> List<Handover> {
  claim result == shift_ends(shifts_at(plan, post))

  shifts = plan.shifts.values().filter(shift => shift.post == post)
  List.filled_by(shifts.size, i => Handover {
    subject: :post,
    time: shifts[i].end,
    post,
    from: shifts[i].cover,
    to: relief(shifts, i),
  })
}

// Finds who relieves one of a post's shifts. Several people who leave together are paired with
// those who arrive in the order they were written, and the last to arrive relieves any left over.
fn relief(shifts: [Shift], index: Size) -> Cover? {
  require index < shifts.size

  claim result == due_relief(shifts, index)

  // Nobody is told that no relief is coming when one is, or is relieved while they stay on.
  claim (result is none) == every next in shifts {
    not runs_into(shifts[index], next) and not can_relieve(shifts, next, shifts[index])
  }

  claim if any next in shifts { runs_into(shifts[index], next) } { result == shifts[index].cover }

  // Nobody is told to wait for a relief who won't be on duty when they leave.
  claim result is none or any next in shifts {
    result == next.cover and next.start <= shifts[index].end < next.end
  }

  leaving = shifts[index]
  if stays_on(shifts, leaving) { return leaving.cover }
  arriving = arrivals(shifts, leaving)
  turn = shifts[..index].count(other => other.end == leaving.end and not stays_on(shifts, other))
  (arriving.get(turn) else try arriving.last()).cover
}

// Those who start just as a shift ends, or failing that, those who came during it and stay longer.
fn arrivals(shifts: [Shift], leaving: Shift) -> List<Shift> {
  claim result == relief_queue(shifts, leaving)

  later = shifts.filter(next => {
    follows(next, leaving) and not shifts.any(earlier => continues(next, earlier))
  })

  on_the_dot = later.filter(next => next.start == leaving.end)
  if on_the_dot.is_empty() { later } else { on_the_dot }
}

fn stays_on(shifts: [Shift], shift: Shift) -> Bool {
  claim result == not goes_off_duty(shifts, shift)

  shifts.any(next => continues(next, shift))
}

// A dropout's shifts still count as one person's, or everyone else would be paired afresh.
fn continues(next: Shift, shift: Shift) -> Bool {
  shift.cover != simply_unfilled and next.cover == shift.cover and follows(next, shift)
}

fn follows(next: Shift, shift: Shift) -> Bool { shift.start < next.start <= shift.end < next.end }

// Who should relieve a shift. This and the spec functions below share no code with `relief`.
pub spec fn due_relief(shifts: [Shift], index: Int) -> Cover? {
  require 0 <= index < shifts.size

  leaving = shifts[index]
  if not goes_off_duty(shifts, leaving) { return leaving.cover }
  queue = relief_queue(shifts, leaving)
  if queue.size == 0 { return none }
  turn = shifts[..index].count(it => it.end == leaving.end and goes_off_duty(shifts, it))
  queue[min(turn, queue.size - 1)].cover
}

pub spec fn relief_queue(shifts: [Shift], leaving: Shift) -> [Shift] {
  able = shifts.filter(next => can_relieve(shifts, next, leaving))
  punctual = able.filter(next => next.start == leaving.end)
  if punctual.size > 0 { punctual } else { able }
}

// They come after the shift starts and by the time it ends, stay longer, and weren't there already.
pub spec fn can_relieve(shifts: [Shift], next: Shift, leaving: Shift) -> Bool {
  leaving.start < next.start <= leaving.end < next.end
    and every earlier in shifts { not runs_into(earlier, next) }
}

pub spec fn goes_off_duty(shifts: [Shift], shift: Shift) -> Bool {
  every next in shifts { not runs_into(shift, next) }
}

// One person, or one dropout, has both shifts, with no break between them. A shift that's unfilled
// under an empty name is no dropout's.
pub spec fn runs_into(shift: Shift, next: Shift) -> Bool {
  shift.start < next.start <= shift.end < next.end and match (shift.cover, next.cover) {
    (:filled(one), :filled(other)) => one == other
    (:unfilled(one), :unfilled(other)) => one == other and one != ""
    else => false
  }
}
