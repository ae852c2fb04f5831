// The plan is the one document that the coordinator writes. Everything on a slip comes from it.
import json { Json }
import unicode
import ./clock { Time }

pub type VolunteerId = distinct Int
pub type PostId = distinct Int
pub type ShiftId = distinct Int
pub type ThingId = distinct Int
pub type StopId = distinct Int

pub data Heading { title: Text = "", date: Text = "", contact: Text = "", briefing: Text = "" }
pub data Volunteer { name: Text, phone: Text = "" }
pub data Post { name: Text = "", spot: Text = "", instructions: Text = "" }
pub data Thing { name: Text = "", note: Text = "" }

// Who does a duty. If it's unfilled because someone dropped out, `was` has their name.
pub type Cover = filled(VolunteerId) | unfilled(was: Text)

pub data Shift { post: PostId, start: Time, end: Time, cover: Cover } where start < end

// A start that's past the old end moves the whole shift, so its times can be retyped in order.
pub fn Shift.starting_at(self, start: Time) -> Shift? {
  if start == clock.day { return none }
  Shift {
    ..self,
    start,
    end: if start < @end { @end } else { min(start + @end - @start, clock.day) },
  }
}

pub fn Shift.ending_at(self, end: Time) -> Shift? {
  if @start < end { Shift { ..self, end } } else { none }
}

// A moment at which a thing changes hands. Its holder keeps it until the thing's next stop, so a
// handover's time and place are written only once. With no holder, the thing is put away there.
pub data Stop { thing: ThingId, time: Time, post: PostId, holder: Cover? }

pub type Plan {
  pub readonly heading: Heading = Heading {},
  pub readonly volunteers: Map<VolunteerId, Volunteer> = Map(),
  pub readonly posts: Map<PostId, Post> = Map(),
  pub readonly shifts: Map<ShiftId, Shift> = Map(),
  pub readonly things: Map<ThingId, Thing> = Map(),
  pub readonly stops: Map<StopId, Stop> = Map(),
  pub readonly dropouts: Map<VolunteerId, Volunteer> = Map(),
  // Which dropout left the duties under each name. A name that no duty is under any more may pass
  // to a later dropout.
  pub readonly left_by: Map<Text, VolunteerId> = Map(),
  next_id: Int = 1,
}
  // No duty looks filled by someone who has gone, or takes place at a post that has.
  claim every _, shift in @shifts {
    @posts.has(shift.post) and is_known(@volunteers, shift.cover)
  }
  claim every _, stop in @stops {
    @things.has(stop.thing) and @posts.has(stop.post) and is_known(@volunteers, stop.holder)
  }
  // Nobody is both in and out, and a duty that never had anybody is no dropout's.
  claim every id, _ in @dropouts { not @volunteers.has(id) }
  claim every name, id in @left_by { name != "" and @dropouts.has(id) }
  // A dropout's duties are all under one name.
  // allow(slow-guard): there's one entry for each person who dropped out of one event.
  claim every name, id in @left_by {
    every other_name, other in @left_by { id != other or name == other_name }
  }
  // A new id never belongs to something that's already there.
  claim every id, _ in @volunteers { Int(id) < @next_id }
  claim every id, _ in @dropouts { Int(id) < @next_id }
  claim every id, _ in @posts { Int(id) < @next_id }
  claim every id, _ in @shifts { Int(id) < @next_id }
  claim every id, _ in @things { Int(id) < @next_id }
  claim every id, _ in @stops { Int(id) < @next_id }

pub Plan is Json

pub fn Plan.new() -> Plan { Plan {} }

fn is_known(volunteers: Map<VolunteerId, Volunteer>, cover: Cover?) -> Bool {
  if cover is some(:filled(id)) { volunteers.has(id) } else { true }
}

fn Plan.new_id(edit self) -> Int {
  @next_id += 1
  @next_id - 1
}

// Goes back or forward to another version. Ids aren't used again after an Undo, or a new volunteer
// could inherit the issued slip of one who was undone.
pub fn Plan.restore(edit self, version: Plan) {
  claim identical(self, Plan { ..version, next_id: @next_id }) and @next_id >= old @next_id

  self = Plan { ..version, next_id: max(@next_id, version.next_id) }
}

pub fn Plan.set_heading(edit self, heading: Heading) { @heading = heading }

pub fn Plan.add_volunteer(edit self, volunteer: Volunteer) -> ignorable VolunteerId {
  claim not (old @volunteers).has(result) and @volunteers.get(result) == volunteer

  id = VolunteerId(@new_id())
  @volunteers[id] = volunteer
  id
}

// This and the edits below do nothing if they name something that has been removed.
pub fn Plan.set_volunteer(edit self, id: VolunteerId, volunteer: Volunteer) {
  if @volunteers.has(id) { @volunteers[id] = volunteer }
}

// Their duties stay where they were, unfilled, and nobody else's change.
pub fn Plan.remove_volunteer(edit self, who: VolunteerId) {
  spec vacancy = Cover.unfilled(old @dropout_name(who))
  claim not @volunteers.has(who)
  claim every id, other in old @volunteers { id == who or @volunteers.get(id) == other }
  claim @shifts.size == old @shifts.size and @stops.size == old @stops.size
  claim every id, shift in old @shifts {
    @shifts.get(id)
      == if shift.cover == :filled(who) { Shift { ..shift, cover: vacancy } } else { shift }
  }

  claim every id, stop in old @stops {
    @stops.get(id)
      == if stop.holder == :filled(who) { Stop { ..stop, holder: vacancy } } else { stop }
  }

  // This ties it to the proof of what a dropout does to the slips.
  claim drops_out(old self, self, who, old @dropout_name(who))

  // The plan remembers them and which duties are theirs, and still does for earlier dropouts.
  claim keeps_people_and_duties(old self, self)

  was = @dropout_name(who)
  @replace_cover(:filled(who), :unfilled(was))
  @dropouts[who] = @volunteers.get(who) else return
  @left_by[was] = who
  @volunteers.retain((id, _) => id != who)
}

// A dropout returns under their old id, so their slip is compared with the copy that they hold.
pub fn Plan.bring_back(edit self, who: VolunteerId) {
  claim comes_back(old self, self, who)

  // They have their name and phone, and take nobody else's duty, even another dropout's.
  claim keeps_people_and_duties(old self, self)

  @volunteers[who] = @dropouts.swap_remove(who) else return
  if @left_by.keys().first_where(name => @left_by[name] == who) is some(was) {
    @left_by.swap_remove(was)
    @replace_cover(:unfilled(was), :filled(who))
  }

  // They go back to their place in the list, or namesakes would change places on the page.
  @volunteers = Map.of(@volunteers.keys().sorted_by(id => Int(id)), id => (id, @volunteers[id]))
}

// They're in the plan again, with the duties that are still theirs, and nothing else is different.
pub spec fn comes_back(before: Plan, after: Plan, who: VolunteerId) -> Bool {
  after.heading == before.heading
    and identical(after.posts, before.posts)
    and identical(after.things, before.things)
    and (every id: VolunteerId {
      after.volunteers.get(id)
        == if id == who { before.details_of(who) } else { before.volunteers.get(id) }
    })
    and (every id, shift in before.shifts {
      after.shifts.get(id)
        == if before.owner(shift.cover) == who {
          Shift { ..shift, cover: :filled(who) }
        } else {
          shift
        }
    })
    and (every id, stop in before.stops {
      after.stops.get(id)
        == if before.owner(stop.holder) == who {
          Stop { ..stop, holder: :filled(who) }
        } else {
          stop
        }
    })
}

// Whose a duty is, whether or not they've dropped out.
spec fn Plan.owner(self, cover: Cover?) -> VolunteerId? {
  match try cover {
    :filled(who) => who
    :unfilled(was) => @left_by.get(was)
  }
}

spec fn Plan.details_of(self, who: VolunteerId) -> Volunteer? {
  if @volunteers.has(who) { @volunteers.get(who) } else { @dropouts.get(who) }
}

// In or out, everyone has the same name, phone and duties.
pub spec fn keeps_people_and_duties(before: Plan, after: Plan) -> Bool {
  (every id: VolunteerId { after.details_of(id) == before.details_of(id) })
    and after.shifts.keys() == before.shifts.keys()
    and after.stops.keys() == before.stops.keys()
    and (every id, shift in before.shifts {
      after.owner(after.shifts.get(id)?.cover) == before.owner(shift.cover)
    })
    and (every id, stop in before.stops {
      after.owner(after.stops.get(id)?.holder) == before.owner(stop.holder)
    })
}

// Unfilled duties under one name count as one person's, so a second Ann's go under "Ann (2)".
pub fn Plan.dropout_name(self, who: VolunteerId) -> Text {
  claim result.starts_with(@name_of(who)) and is_first_of_name(self, result)
  claim if is_first_of_name(self, @name_of(who)) { result == @name_of(who) }

  name = @name_of(who)
  var numbered = copy name, number = 1
  while @has_duties(:unfilled(numbered)) {
    invariant numbered.starts_with(name) and (numbered == name or not is_first_of_name(self, name))

    number += 1
    numbered = "{name} ({number})"
  }

  numbered
}

fn Plan.has_duties(self, cover: Cover) -> Bool {
  @shifts.any((_, shift) => shift.cover == cover) or @stops.any((_, stop) => stop.holder == cover)
}

// Their duties are left under `was`, which no earlier dropout's are.
pub spec fn drops_out(before: Plan, after: Plan, who: VolunteerId, was: Text) -> Bool {
  was != ""
    and is_first_of_name(before, was)
    and moves_duties(before, after, :filled(who), :unfilled(was))
    and after.heading == before.heading
    and identical(after.posts, before.posts)
    and identical(after.things, before.things)
    and every id: VolunteerId {
      after.volunteers.get(id) == if id == who { none } else { before.volunteers.get(id) }
    }
}

spec fn is_first_of_name(plan: Plan, name: Text) -> Bool {
  vacancy = Cover.unfilled(name)
  (every _, shift in plan.shifts { shift.cover != vacancy })
    and every _, stop in plan.stops { stop.holder != vacancy }
}

// Moves every duty at once, as when a reserve takes on all that a dropout left.
pub fn Plan.replace_cover(edit self, from: Cover, to: Cover) {
  // Only the names on duties change, and none does if the stand-in isn't in the plan.
  claim identical(self, Plan { ..old self, shifts: @shifts, stops: @stops })
  claim if to is :filled(who) and not @volunteers.has(who) {
    identical(self, old self)
  } else {
    moves_duties(old self, self, from, to)
  }

  if not is_known(@volunteers, to) { return }
  for _, edit shift in @shifts {
    if shift.cover == from { shift.cover = to }
  }

  for _, edit stop in @stops {
    if stop.holder == from { stop.holder = to }
  }
}

// Every duty keeps its id, its time, its place and its turn, and those of `from` go to `to`.
pub spec fn moves_duties(before: Plan, after: Plan, from: Cover, to: Cover) -> Bool {
  after.shifts.keys() == before.shifts.keys()
    and after.stops.keys() == before.stops.keys()
    and (every id, shift in before.shifts { after.shifts.get(id) == shift.moved(from, to) })
    and (every id, stop in before.stops { after.stops.get(id) == stop.moved(from, to) })
}

pub spec fn Cover.moved(self, from: Cover, to: Cover) -> Cover {
  if self == from { to } else { self }
}

pub spec fn Shift.moved(self, from: Cover, to: Cover) -> Shift {
  Shift { ..self, cover: @cover.moved(from, to) }
}

pub spec fn Stop.moved(self, from: Cover, to: Cover) -> Stop {
  Stop { ..self, holder: if @holder == from { to } else { @holder } }
}

pub fn Plan.add_post(edit self, post: Post) -> ignorable PostId {
  id = PostId(@new_id())
  @posts[id] = post
  id
}

pub fn Plan.set_post(edit self, id: PostId, post: Post) {
  if @posts.has(id) { @posts[id] = post }
}

// A post goes with its shifts. It has to stay while a thing changes hands there, or that handover
// would have no place, and then this returns false.
pub fn Plan.remove_post(edit self, post: PostId) -> Bool {
  claim result == every _, stop in old @stops { stop.post != post }
  claim if result { not @posts.has(post) } else { identical(self, old self) }
  claim every id, other in old @posts { id == post or @posts.get(id) == other }
  claim every id, shift in old @shifts { shift.post == post or @shifts.get(id) == shift }
  claim identical(self, Plan { ..old self, posts: @posts, shifts: @shifts })

  if @stops.any((_, stop) => stop.post == post) { return false }
  @shifts.retain((_, shift) => shift.post != post)
  @posts.retain((id, _) => id != post)
  true
}

pub fn Plan.add_shift(edit self, shift: Shift) -> ignorable ShiftId {
  id = ShiftId(@new_id())
  if @admits_shift(shift) { @shifts[id] = shift }
  id
}

pub fn Plan.set_shift(edit self, id: ShiftId, shift: Shift) {
  if @shifts.has(id) and @admits_shift(shift) { @shifts[id] = shift }
}

pub fn Plan.remove_shift(edit self, shift: ShiftId) { @shifts.retain((id, _) => id != shift) }

fn Plan.admits_shift(self, shift: Shift) -> Bool {
  @posts.has(shift.post) and is_known(@volunteers, shift.cover)
}

pub fn Plan.add_thing(edit self, thing: Thing) -> ignorable ThingId {
  id = ThingId(@new_id())
  @things[id] = thing
  id
}

pub fn Plan.set_thing(edit self, id: ThingId, thing: Thing) {
  if @things.has(id) { @things[id] = thing }
}

pub fn Plan.remove_thing(edit self, thing: ThingId) {
  claim not @things.has(thing)
  claim every id, other in old @things { id == thing or @things.get(id) == other }
  claim every id, stop in old @stops { stop.thing == thing or @stops.get(id) == stop }
  claim identical(self, Plan { ..old self, things: @things, stops: @stops })

  @stops.retain((_, stop) => stop.thing != thing)
  @things.retain((id, _) => id != thing)
}

pub fn Plan.add_stop(edit self, stop: Stop) -> ignorable StopId {
  id = StopId(@new_id())
  if @admits_stop(stop) { @stops[id] = stop }
  id
}

pub fn Plan.set_stop(edit self, id: StopId, stop: Stop) {
  if @stops.has(id) and @admits_stop(stop) { @stops[id] = stop }
}

pub fn Plan.remove_stop(edit self, stop: StopId) { @stops.retain((id, _) => id != stop) }

fn Plan.admits_stop(self, stop: Stop) -> Bool {
  @things.has(stop.thing) and @posts.has(stop.post) and is_known(@volunteers, stop.holder)
}

pub fn Plan.name_of(self, id: VolunteerId) -> Text {
  // A slip always has a name on it, and a dropout's duties never look as if nobody had them.
  claim result != ""

  name_or(@volunteers.get(id)?.name else "", "Unnamed volunteer")
}

pub fn Plan.post_name(self, id: PostId) -> Text {
  name_or(@posts.get(id)?.name else "", "Unnamed post")
}

pub fn Plan.thing_name(self, id: ThingId) -> Text {
  name_or(@things.get(id)?.name else "", "Unnamed thing")
}

fn name_or(name: Str, stand_in: Str) -> Text {
  tidied = tidy(name)
  if tidied.is_blank() { stand_in } else { tidied }
}

// What doesn't show on paper mustn't count as a change of wording, such as spare spaces, or whether
// an accent is a character of its own.
pub fn tidy(text: Str) -> Text {
  // Sending all text through unicode made slips at least 40% slower to write.
  if text.bytes.is_ascii() { return text.words().list().join(" ") }
  shown = unicode.nfc(unicode.split_where(text, is_line_break_hint).join(""))
  unicode.words(shown).join(" ")
}

// A soft hyphen, a zero-width space or a word joiner.
fn is_line_break_hint(c: Char) -> Bool { c is '\u{ad}' | '\u{200b}' | '\u{2060}' }
