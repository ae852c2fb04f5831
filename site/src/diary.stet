// Where each person has to be, and so who is free to take on a duty.
import ./clock { Time }
import ./custody
import ./handovers { Handover }
import ./plan { Cover, Plan, PostId, Shift, ShiftId, StopId, VolunteerId }

// Something that a volunteer can be given. `left_by` is everything that one dropout was to do.
pub type Duty = shift(ShiftId) | stop(StopId) | left_by(name: Text)

// A shift, or the single minute at which a thing changes hands.
pub data Booking { post: PostId, start: Time, end: Time }

// How well someone suits a duty, from best to worst.
pub table Fit   | rank: Int {
  on_the_spot   | 0
  in_reserve    | 1
  free          | 2
  busy(Booking) | 3
}

pub data Candidate { who: VolunteerId, fit: Fit }

pub fn for_duty(plan: Plan, duty: Duty) -> List<Booking> {
  match duty {
    :shift(id) => [for_shift(plan.shifts.get(id) else return [])] + for_carrying(plan, id)
    :stop(id) => for_stop(plan, id)
    :left_by(name) => for_cover(plan, handovers.all(plan), :unfilled(name))
  }
}

pub fn for_shift(shift: Shift) -> Booking {
  Booking { post: shift.post, start: shift.start, end: shift.end }
}

fn meeting(post: PostId, time: Time) -> Booking { Booking { post, start: time, end: time } }

// Whoever takes a thing at this stop has to be at the next one too, to pass it on.
fn for_stop(plan: Plan, id: StopId) -> List<Booking> {
  legs = custody.route(plan, plan.stops.get(id)?.thing else return [])
  position = legs.find_where(leg => leg.id == id) else return []
  legs[position..min(position + 2, legs.size)].map(leg => meeting(leg.stop.post, leg.stop.time))
}

// Where a shift's holder would get, have or pass on a thing because of it.
fn for_carrying(plan: Plan, shift: ShiftId) -> List<Booking> {
  plan.stops_tied_to(shift)
    .filter(id => plan.ties[id].way.sets_holder())
    .flat_map(id => for_stop(plan, id))
}

// The bookings of a volunteer, or those that a dropout left behind.
pub fn for_cover(plan: Plan, all: [Handover], cover: Cover) -> List<Booking> {
  shifts = plan.shifts.values().filter(shift => shift.cover == cover)
  passes = all.filter(it => it.subject != :post and (it.from == cover or it.to == cover))
  shifts.map(for_shift) + passes.map(it => meeting(it.post, it.time))
}

// One shift may start as another ends. But a thing can't change hands somewhere else during a
// shift, even in its first or last minute.
pub fn Booking.clashes_with(self, other: Booking) -> Bool {
  claim if @start < @end and other.start < other.end {
    result == (max(@start, other.start) < min(@end, other.end))
  }

  claim if @start == @end {
    result == (@post != other.post and other.start <= @start <= other.end)
  }

  claim if other.start == other.end {
    result == (@post != other.post and @start <= other.start <= @end)
  }

  if @is_shift() and other.is_shift() { return @start < other.end and other.start < @end }
  @post != other.post and @touches(other)
}

fn Booking.is_shift(self) -> Bool { @start < @end }

fn Booking.touches(self, other: Booking) -> Bool { @start <= other.end and other.start <= @end }

pub fn Booking.describe(self, plan: Plan) -> Text {
  "{plan.post_name(@post)} {if @is_shift() { clock.span(@start, @end) } else { clock.text(@start) }}"
}

// Ranks these people for a duty that needs the given bookings. Ties keep their order.
pub fn candidates(plan: Plan, people: [VolunteerId], needed: [Booking]) -> List<Candidate> {
  all = handovers.all(plan)
  people
    .map(who => Candidate { who, fit: fit(for_cover(plan, all, :filled(who)), needed) })
    .sorted_by(candidate => candidate.fit.rank)
}

fn fit(booked: [Booking], needed: [Booking]) -> Fit {
  claim (result is :busy(_)) == any mine in booked {
    any new in needed { mine.clashes_with(new) }
  }

  if booked.is_empty() { return :in_reserve }
  if booked.first_where(mine => needed.any(new => mine.clashes_with(new))) is some(clash) {
    return :busy(clash)
  }

  first = needed.first() else return :free
  if booked.any(mine => mine.post == first.post and mine.touches(first)) {
    :on_the_spot
  } else {
    :free
  }
}
