// The plan is the one document that the coordinator writes. Everything on a slip comes from it.
import json { Json }
import ./clock { Time }
import ./typed_text { tidy }

part plan_edits
part plan_names
part plan_rules

pub type VolunteerId = distinct Int
pub type PostId = distinct Int
pub type ShiftId = distinct Int
pub type ThingId = distinct Int
pub type StopId = distinct Int

pub data Heading { title: Text = "", date: Text = "", contact: Text = "", briefing: Text = "" }
pub data Volunteer { name: Text, phone: Text = "" }
pub data Post { name: Text = "", spot: Text = "", instructions: Text = "" }
pub data Thing { name: Text = "", note: Text = "" }

// Who does a duty. If it's unfilled because someone dropped out, `was` has their name, which is
// never empty. An empty `was` means that the duty is no dropout's, and saved plans have it so too.
pub type Cover = filled(VolunteerId) | unfilled(was: Text)

// A duty that's unfilled and no dropout's. Two of these never count as one person's.
pub const simply_unfilled = Cover.unfilled("")

// The name of the dropout who left the duty, if one did.
pub fn Cover.dropout(self) -> Text? {
  if self is :unfilled(was) and self != simply_unfilled { was } else { none }
}

pub data Shift { post: PostId, start: Time, end: Time, cover: Cover } where start < end

// A start that's past the old end moves the whole shift, so its times can be retyped in order.
pub fn Shift.starting_at(self, start: Time) -> Shift? {
  if start == clock.day { return none }
  Shift {
    ..self,
    start,
    end: if start < @end { @end } else { min(start + @end - @start, clock.day) },
  }
}

pub fn Shift.ending_at(self, end: Time) -> Shift? {
  if @start < end { Shift { ..self, end } } else { none }
}

// A moment at which a thing changes hands. Its holder keeps it until the thing's next stop, so a
// handover's time and place are written only once. With no holder, the thing is put away there.
pub data Stop { thing: ThingId, time: Time, post: PostId, holder: Cover? }

pub table Way  | label: Str {
  as_it_starts | "As it starts"
  holder_only  | "Holder only"
  as_it_ends   | "As it ends"
}

// Makes a stop go with a shift.
pub data Tie { shift: ShiftId, way: Way }

// The thing goes to whoever has the shift.
pub fn Way.sets_holder(self) -> Bool { self != :as_it_ends }

pub type Plan {
  pub readonly heading: Heading = Heading {},
  pub readonly volunteers: Map<VolunteerId, Volunteer> = Map(),
  pub readonly posts: Map<PostId, Post> = Map(),
  pub readonly shifts: Map<ShiftId, Shift> = Map(),
  pub readonly things: Map<ThingId, Thing> = Map(),
  pub readonly stops: Map<StopId, Stop> = Map(),
  pub readonly dropouts: Map<VolunteerId, Volunteer> = Map(),
  // Which dropout left the duties under each name. A name that no duty is under any more may pass
  // to a later dropout.
  pub readonly left_by: Map<Text, VolunteerId> = Map(),
  // A tied stop still has its own time, place and holder, which each edit keeps in step with its
  // shift. So slips, routes and unfilled duties never look at the ties.
  pub readonly ties: Map<StopId, Tie> = Map(),
  next_id: Int = 1,
}
  // No duty looks filled by someone who has gone, or takes place at a post that has.
  claim every _, shift in @shifts {
    @posts.has(shift.post) and is_known(@volunteers, shift.cover)
  }
  claim every _, stop in @stops {
    @things.has(stop.thing) and @posts.has(stop.post) and is_known(@volunteers, stop.holder)
  }
  // A tied handover always agrees with its shift.
  claim every id, tie in @ties {
    @stops.has(id) and @shifts.has(tie.shift) and agrees(@stops[id], @shifts[tie.shift], tie.way)
  }
  // Nobody is both in and out, and a duty that never had anybody is no dropout's.
  claim every id, _ in @dropouts { not @volunteers.has(id) }
  claim every name, id in @left_by { name != "" and @dropouts.has(id) }
  // A dropout's duties are all under one name.
  // allow(slow-guard): there's one entry for each person who dropped out of one event.
  claim every name, id in @left_by {
    every other_name, other in @left_by { id != other or name == other_name }
  }
  // A new id never belongs to something that's already there.
  claim every id, _ in @volunteers { Int(id) < @next_id }
  claim every id, _ in @dropouts { Int(id) < @next_id }
  claim every id, _ in @posts { Int(id) < @next_id }
  claim every id, _ in @shifts { Int(id) < @next_id }
  claim every id, _ in @things { Int(id) < @next_id }
  claim every id, _ in @stops { Int(id) < @next_id }

pub Plan is Json

pub fn Plan.new() -> Plan { Plan {} }

fn is_known(volunteers: Map<VolunteerId, Volunteer>, cover: Cover?) -> Bool {
  if cover is some(:filled(id)) { volunteers.has(id) } else { true }
}

pub fn agrees(stop: Stop, shift: Shift, way: Way) -> Bool {
  match way {
    :as_it_starts =>
      stop.time == shift.start and stop.post == shift.post and stop.holder == shift.cover
    :holder_only => stop.holder == shift.cover
    :as_it_ends => stop.time == shift.end and stop.post == shift.post
  }
}

fn Plan.details_of(self, who: VolunteerId) -> Volunteer? {
  if @volunteers.has(who) { @volunteers.get(who) } else { @dropouts.get(who) }
}

pub fn Plan.stops_tied_to(self, shift: ShiftId) -> List<StopId> {
  @ties.filter_map((id, tie) => if tie.shift == shift { id } else { none })
}
