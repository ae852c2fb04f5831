// The plan is the one document that the coordinator writes. Everything on a slip comes from it.
import json { Json }
import unicode
import ./clock { Time }

pub type VolunteerId = distinct Int
pub type PostId = distinct Int
pub type ShiftId = distinct Int
pub type ThingId = distinct Int
pub type StopId = distinct Int

pub data Heading { title: Text = "", date: Text = "", contact: Text = "", briefing: Text = "" }
pub data Volunteer { name: Text, phone: Text = "" }
pub data Post { name: Text = "", spot: Text = "", instructions: Text = "" }
pub data Thing { name: Text = "", note: Text = "" }

// Who does a duty. If it's unfilled because someone dropped out, `was` has their name.
pub type Cover = filled(VolunteerId) | unfilled(was: Text)

pub data Shift { post: PostId, start: Time, end: Time, cover: Cover } where start < end

// A start that's past the old end moves the whole shift, so its times can be retyped in order.
pub fn Shift.starting_at(self, start: Time) -> Shift? {
  if start == clock.day { return none }
  Shift {
    ..self,
    start,
    end: if start < @end { @end } else { min(start + @end - @start, clock.day) },
  }
}

pub fn Shift.ending_at(self, end: Time) -> Shift? {
  if @start < end { Shift { ..self, end } } else { none }
}

// A moment at which a thing changes hands. Its holder keeps it until the thing's next stop, so a
// handover's time and place are written only once. With no holder, the thing is put away there.
pub data Stop { thing: ThingId, time: Time, post: PostId, holder: Cover? }

pub table Way  | label: Str {
  as_it_starts | "As it starts"
  holder_only  | "Holder only"
  as_it_ends   | "As it ends"
}

// Makes a stop go with a shift.
pub data Tie { shift: ShiftId, way: Way }

// The thing goes to whoever has the shift.
pub fn Way.sets_holder(self) -> Bool { self != :as_it_ends }

fn Way.follow(self, stop: Stop, shift: Shift) -> Stop {
  match self {
    :as_it_starts => Stop { ..stop, time: shift.start, post: shift.post, holder: shift.cover }
    :holder_only => Stop { ..stop, holder: shift.cover }
    :as_it_ends => Stop { ..stop, time: shift.end, post: shift.post }
  }
}

// What's left of a tie once its stop has been edited by hand.
table way_after_edit(way: Way, is_moved: Bool, has_new_holder: Bool) -> Way? {
  :as_it_starts or :holder_only | _    | true => none
  :as_it_starts                 | true | _    => Way.holder_only
  :as_it_ends                   | true | _    => none
  _                             | _    | _    => way
}

pub type Plan {
  pub readonly heading: Heading = Heading {},
  pub readonly volunteers: Map<VolunteerId, Volunteer> = Map(),
  pub readonly posts: Map<PostId, Post> = Map(),
  pub readonly shifts: Map<ShiftId, Shift> = Map(),
  pub readonly things: Map<ThingId, Thing> = Map(),
  pub readonly stops: Map<StopId, Stop> = Map(),
  pub readonly dropouts: Map<VolunteerId, Volunteer> = Map(),
  // Which dropout left the duties under each name. A name that no duty is under any more may pass
  // to a later dropout.
  pub readonly left_by: Map<Text, VolunteerId> = Map(),
  // A tied stop still has its own time, place and holder, which each edit keeps in step with its
  // shift. So slips, routes and unfilled duties never look at the ties.
  pub readonly ties: Map<StopId, Tie> = Map(),
  next_id: Int = 1,
}
  // No duty looks filled by someone who has gone, or takes place at a post that has.
  claim every _, shift in @shifts {
    @posts.has(shift.post) and is_known(@volunteers, shift.cover)
  }
  claim every _, stop in @stops {
    @things.has(stop.thing) and @posts.has(stop.post) and is_known(@volunteers, stop.holder)
  }
  // A tied handover always agrees with its shift.
  claim every id, tie in @ties {
    @stops.has(id) and @shifts.has(tie.shift) and agrees(@stops[id], @shifts[tie.shift], tie.way)
  }
  // Nobody is both in and out, and a duty that never had anybody is no dropout's.
  claim every id, _ in @dropouts { not @volunteers.has(id) }
  claim every name, id in @left_by { name != "" and @dropouts.has(id) }
  // A dropout's duties are all under one name.
  // allow(slow-guard): there's one entry for each person who dropped out of one event.
  claim every name, id in @left_by {
    every other_name, other in @left_by { id != other or name == other_name }
  }
  // A new id never belongs to something that's already there.
  claim every id, _ in @volunteers { Int(id) < @next_id }
  claim every id, _ in @dropouts { Int(id) < @next_id }
  claim every id, _ in @posts { Int(id) < @next_id }
  claim every id, _ in @shifts { Int(id) < @next_id }
  claim every id, _ in @things { Int(id) < @next_id }
  claim every id, _ in @stops { Int(id) < @next_id }

pub Plan is Json

pub fn Plan.new() -> Plan { Plan {} }

fn is_known(volunteers: Map<VolunteerId, Volunteer>, cover: Cover?) -> Bool {
  if cover is some(:filled(id)) { volunteers.has(id) } else { true }
}

pub fn agrees(stop: Stop, shift: Shift, way: Way) -> Bool {
  match way {
    :as_it_starts =>
      stop.time == shift.start and stop.post == shift.post and stop.holder == shift.cover
    :holder_only => stop.holder == shift.cover
    :as_it_ends => stop.time == shift.end and stop.post == shift.post
  }
}

fn Plan.new_id(edit self) -> Int {
  @next_id += 1
  @next_id - 1
}

// Goes back or forward to another version. Ids aren't used again after an Undo, or a new volunteer
// could inherit the issued slip of one who was undone.
pub fn Plan.restore(edit self, version: Plan) {
  claim identical(self, Plan { ..version, next_id: @next_id }) and @next_id >= old @next_id

  self = Plan { ..version, next_id: max(@next_id, version.next_id) }
}

pub fn Plan.set_heading(edit self, heading: Heading) { @heading = heading }

pub fn Plan.add_volunteer(edit self, volunteer: Volunteer) -> ignorable VolunteerId {
  claim not (old @volunteers).has(result) and @volunteers.get(result) == volunteer

  id = VolunteerId(@new_id())
  @volunteers[id] = volunteer
  id
}

// This and the edits below do nothing if they name something that has been removed.
pub fn Plan.set_volunteer(edit self, id: VolunteerId, volunteer: Volunteer) {
  if @volunteers.has(id) { @volunteers[id] = volunteer }
}

// Their duties stay where they were, unfilled, and nobody else's change.
pub fn Plan.remove_volunteer(edit self, who: VolunteerId) {
  spec vacancy = Cover.unfilled(old @dropout_name(who))
  claim not @volunteers.has(who)
  claim every id, other in old @volunteers { id == who or @volunteers.get(id) == other }
  claim @shifts.size == old @shifts.size and @stops.size == old @stops.size
  claim every id, shift in old @shifts {
    @shifts.get(id)
      == if shift.cover == :filled(who) { Shift { ..shift, cover: vacancy } } else { shift }
  }

  claim every id, stop in old @stops {
    @stops.get(id)
      == if stop.holder == :filled(who) { Stop { ..stop, holder: vacancy } } else { stop }
  }

  // This ties it to the proof of what a dropout does to the slips.
  claim drops_out(old self, self, who, old @dropout_name(who))

  // The plan remembers them and which duties are theirs, and still does for earlier dropouts.
  claim keeps_people_and_duties(old self, self)
  claim identical(@ties, old @ties)

  was = @dropout_name(who)
  @replace_cover(:filled(who), :unfilled(was))
  @dropouts[who] = @volunteers.get(who) else return
  @left_by[was] = who
  @volunteers.retain((id, _) => id != who)
}

// A dropout returns under their old id, so their slip is compared with the copy that they hold.
pub fn Plan.bring_back(edit self, who: VolunteerId) {
  claim comes_back(old self, self, who) and identical(@ties, old @ties)

  // They have their name and phone, and take nobody else's duty, even another dropout's.
  claim keeps_people_and_duties(old self, self)

  @volunteers[who] = @dropouts.swap_remove(who) else return
  if @left_by.keys().first_where(name => @left_by[name] == who) is some(was) {
    @left_by.swap_remove(was)
    @replace_cover(:unfilled(was), :filled(who))
  }

  // They go back to their place in the list, or namesakes would change places on the page.
  @volunteers = Map.of(@volunteers.keys().sorted_by(id => Int(id)), id => (id, @volunteers[id]))
}

// They're in the plan again, with the duties that are still theirs, and nothing else is different.
pub spec fn comes_back(before: Plan, after: Plan, who: VolunteerId) -> Bool {
  after.heading == before.heading
    and identical(after.posts, before.posts)
    and identical(after.things, before.things)
    and (every id: VolunteerId {
      after.volunteers.get(id)
        == if id == who { before.details_of(who) } else { before.volunteers.get(id) }
    })
    and (every id, shift in before.shifts {
      after.shifts.get(id)
        == if before.owner(shift.cover) == who {
          Shift { ..shift, cover: :filled(who) }
        } else {
          shift
        }
    })
    and (every id, stop in before.stops {
      after.stops.get(id)
        == if before.owner(stop.holder) == who {
          Stop { ..stop, holder: :filled(who) }
        } else {
          stop
        }
    })
}

// Whose a duty is, whether or not they've dropped out.
spec fn Plan.owner(self, cover: Cover?) -> VolunteerId? {
  match try cover {
    :filled(who) => who
    :unfilled(was) => @left_by.get(was)
  }
}

fn Plan.details_of(self, who: VolunteerId) -> Volunteer? {
  if @volunteers.has(who) { @volunteers.get(who) } else { @dropouts.get(who) }
}

// In or out, everyone has the same name, phone and duties.
pub spec fn keeps_people_and_duties(before: Plan, after: Plan) -> Bool {
  (every id: VolunteerId { after.details_of(id) == before.details_of(id) })
    and after.shifts.keys() == before.shifts.keys()
    and after.stops.keys() == before.stops.keys()
    and (every id, shift in before.shifts {
      after.owner(after.shifts.get(id)?.cover) == before.owner(shift.cover)
    })
    and (every id, stop in before.stops {
      after.owner(after.stops.get(id)?.holder) == before.owner(stop.holder)
    })
}

// Unfilled duties under one name count as one person's, so a second Ann's go under "Ann (2)".
pub fn Plan.dropout_name(self, who: VolunteerId) -> Text {
  claim result.starts_with(@name_of(who)) and is_first_of_name(self, result)
  claim if is_first_of_name(self, @name_of(who)) { result == @name_of(who) }

  name = @name_of(who)
  var numbered = copy name, number = 1
  while @has_duties(:unfilled(numbered)) {
    invariant numbered.starts_with(name) and (numbered == name or not is_first_of_name(self, name))

    number += 1
    numbered = "{name} ({number})"
  }

  numbered
}

fn Plan.has_duties(self, cover: Cover) -> Bool {
  @shifts.any((_, shift) => shift.cover == cover) or @stops.any((_, stop) => stop.holder == cover)
}

// Their duties are left under `was`, which no earlier dropout's are.
pub spec fn drops_out(before: Plan, after: Plan, who: VolunteerId, was: Text) -> Bool {
  was != ""
    and is_first_of_name(before, was)
    and moves_duties(before, after, :filled(who), :unfilled(was))
    and after.heading == before.heading
    and identical(after.posts, before.posts)
    and identical(after.things, before.things)
    and every id: VolunteerId {
      after.volunteers.get(id) == if id == who { none } else { before.volunteers.get(id) }
    }
}

spec fn is_first_of_name(plan: Plan, name: Text) -> Bool {
  vacancy = Cover.unfilled(name)
  (every _, shift in plan.shifts { shift.cover != vacancy })
    and every _, stop in plan.stops { stop.holder != vacancy }
}

// Moves every duty at once, as when a reserve takes on all that a dropout left.
pub fn Plan.replace_cover(edit self, from: Cover, to: Cover) {
  // Only the names on duties change, and none does if the stand-in isn't in the plan.
  claim identical(self, Plan { ..old self, shifts: @shifts, stops: @stops })
  claim if to is :filled(who) and not @volunteers.has(who) {
    identical(self, old self)
  } else {
    moves_duties(old self, self, from, to)
  }

  if not is_known(@volunteers, to) { return }
  for _, edit shift in @shifts {
    if shift.cover == from { shift.cover = to }
  }

  for _, edit stop in @stops {
    if stop.holder == from { stop.holder = to }
  }
}

// Every duty keeps its id, its time, its place and its turn, and those of `from` go to `to`.
pub spec fn moves_duties(before: Plan, after: Plan, from: Cover, to: Cover) -> Bool {
  after.shifts.keys() == before.shifts.keys()
    and after.stops.keys() == before.stops.keys()
    and (every id, shift in before.shifts { after.shifts.get(id) == shift.moved(from, to) })
    and (every id, stop in before.stops { after.stops.get(id) == stop.moved(from, to) })
}

pub spec fn Cover.moved(self, from: Cover, to: Cover) -> Cover {
  if self == from { to } else { self }
}

pub spec fn Shift.moved(self, from: Cover, to: Cover) -> Shift {
  Shift { ..self, cover: @cover.moved(from, to) }
}

pub spec fn Stop.moved(self, from: Cover, to: Cover) -> Stop {
  Stop { ..self, holder: if @holder == from { to } else { @holder } }
}

pub fn Plan.add_post(edit self, post: Post) -> ignorable PostId {
  id = PostId(@new_id())
  @posts[id] = post
  id
}

pub fn Plan.set_post(edit self, id: PostId, post: Post) {
  if @posts.has(id) { @posts[id] = post }
}

// A post goes with its shifts. It has to stay while a thing changes hands there, or that handover
// would have no place, and then this returns false.
pub fn Plan.remove_post(edit self, post: PostId) -> Bool {
  claim result == every _, stop in old @stops { stop.post != post }
  claim if result { not @posts.has(post) } else { identical(self, old self) }
  claim every id, other in old @posts { id == post or @posts.get(id) == other }
  claim every id, shift in old @shifts { shift.post == post or @shifts.get(id) == shift }
  claim if result { lets_go(old self, self) }
  claim identical(self, Plan {
    ..old self,
    posts: @posts,
    shifts: @shifts,
    stops: @stops,
    ties: @ties,
  })

  if @stops.any((_, stop) => stop.post == post) { return false }
  @shifts.retain((_, shift) => shift.post != post)
  let_go(edit @stops, edit @ties, @shifts)
  @posts.retain((id, _) => id != post)
  true
}

pub fn Plan.add_shift(edit self, shift: Shift) -> ignorable ShiftId {
  claim if old @admits_shift(shift) { @shifts.get(result) == shift }
  claim identical(self, Plan { ..old self, shifts: @shifts, next_id: @next_id })

  id = ShiftId(@new_id())
  if @admits_shift(shift) { @shifts[id] = shift }
  id
}

// The stops that are tied to it follow.
pub fn Plan.set_shift(edit self, id: ShiftId, shift: Shift) {
  claim identical(self, Plan { ..old self, shifts: @shifts, stops: @stops })
  claim if old @shifts.has(id) and old @admits_shift(shift) { @shifts.get(id) == shift }
  claim every other, it in old @shifts { other == id or @shifts.get(other) == it }

  // No handover is lost, and each changes only in what it takes from this shift.
  claim @stops.keys() == old @stops.keys()
  claim every stop, was in old @stops {
    if @ties.get(stop) is some(tie) and tie.shift == id {
      keeps_its_own(was, @stops[stop], tie.way)
    } else {
      @stops[stop] == was
    }
  }

  if not @shifts.has(id) or not @admits_shift(shift) { return }
  @shifts[id] = shift
  for stop_id, edit stop in @stops {
    if @ties.get(stop_id) is some(tie) and tie.shift == id { stop = tie.way.follow(stop, shift) }
  }
}

spec fn keeps_its_own(before: Stop, after: Stop, way: Way) -> Bool {
  after.thing == before.thing
    and (way != :holder_only or (after.time == before.time and after.post == before.post))
    and (way != :as_it_ends or after.holder == before.holder)
}

pub fn Plan.remove_shift(edit self, shift: ShiftId) {
  claim every id: ShiftId {
    @shifts.get(id) == if id == shift { none } else { old @shifts.get(id) }
  }

  claim lets_go(old self, self)
  claim identical(self, Plan { ..old self, shifts: @shifts, stops: @stops, ties: @ties })

  @shifts.retain((id, _) => id != shift)
  let_go(edit @stops, edit @ties, @shifts)
}

// Unties the stops whose shifts have been removed.
fn let_go(edit stops: Map<StopId, Stop>, edit ties: Map<StopId, Tie>, shifts: Map<ShiftId, Shift>) {
  claim stops.keys() == old stops.keys()
  claim every id, tie in ties { (old ties).get(id) == tie and shifts.has(tie.shift) }
  claim every id, stop in old stops {
    stops.get(id)
      == if (old ties).get(id) is some(tie)
          and not shifts.has(tie.shift)
          and tie.way != :as_it_ends {
            Stop { ..stop, holder: :unfilled("") }
          } else {
            stop
          }
  }

  for id, edit stop in stops {
    if ties.get(id) is some(tie) and not shifts.has(tie.shift) and tie.way.sets_holder() {
      stop.holder = :unfilled("")
    }
  }

  ties.retain((_, tie) => shifts.has(tie.shift))
}

// Every stop keeps its time, its place and its turn. Those whose shift has gone are untied, and
// become nobody's if they went to its holder.
spec fn lets_go(before: Plan, after: Plan) -> Bool {
  after.stops.keys() == before.stops.keys() and every id, stop in before.stops {
    if before.ties.get(id) is some(tie) and not after.shifts.has(tie.shift) {
      not after.ties.has(id)
        and after.stops.get(id)
          == if tie.way == :as_it_ends { stop } else { Stop { ..stop, holder: :unfilled("") } }
    } else {
      after.ties.get(id) == before.ties.get(id) and after.stops.get(id) == stop
    }
  }
}

fn Plan.admits_shift(self, shift: Shift) -> Bool {
  @posts.has(shift.post) and is_known(@volunteers, shift.cover)
}

pub fn Plan.add_thing(edit self, thing: Thing) -> ignorable ThingId {
  id = ThingId(@new_id())
  @things[id] = thing
  id
}

pub fn Plan.set_thing(edit self, id: ThingId, thing: Thing) {
  if @things.has(id) { @things[id] = thing }
}

pub fn Plan.remove_thing(edit self, thing: ThingId) {
  claim not @things.has(thing)
  claim every id, other in old @things { id == thing or @things.get(id) == other }
  claim every id, stop in old @stops { stop.thing == thing or @stops.get(id) == stop }
  claim every id, _ in @stops { @ties.get(id) == old @ties.get(id) }
  claim identical(self, Plan { ..old self, things: @things, stops: @stops, ties: @ties })

  @stops.retain((_, stop) => stop.thing != thing)
  @ties.retain((id, _) => @stops.has(id))
  @things.retain((id, _) => id != thing)
}

pub fn Plan.add_stop(edit self, stop: Stop) -> ignorable StopId {
  claim not @ties.has(result)
    and identical(self, Plan { ..old self, stops: @stops, next_id: @next_id })

  id = StopId(@new_id())
  if @admits_stop(stop) { @stops[id] = stop }
  id
}

// What's written by hand wins, so it's the tie that gives way, and never the shift.
pub fn Plan.set_stop(edit self, id: StopId, stop: Stop) {
  claim changes_one_stop(old self, self, id)
  claim if old @stops.has(id) and old @admits_stop(stop) { @stops.get(id) == stop }

  // A tie stays if it still can, and only "as it starts" has another way to fall back on.
  claim @ties.get(id) == match old @ties.get(id) {
    some(tie) if agrees(@stops[id], @shifts[tie.shift], tie.way) => some(tie)
    some(tie) if tie.way == :as_it_starts and @stops[id].holder == @shifts[tie.shift].cover =>
      some(Tie { ..tie, way: :holder_only })
    else => none
  }

  if not @stops.has(id) or not @admits_stop(stop) { return }
  was = replace(edit @stops[id], stop)
  tie = @ties.get(id) else return
  is_moved = stop.time != was.time or stop.post != was.post
  match way_after_edit(tie.way, is_moved, stop.holder != was.holder) {
    some(way) => @ties[id] = Tie { ..tie, way }
    none => @ties.swap_remove(id)
  }
}

pub fn Plan.remove_stop(edit self, stop: StopId) {
  claim not @stops.has(stop) and changes_one_stop(old self, self, stop)

  @stops.retain((id, _) => id != stop)
  @ties.swap_remove(stop)
}

// The stop takes from the shift whatever the tie calls for.
pub fn Plan.tie(edit self, id: StopId, tie: Tie) {
  claim changes_one_stop(old self, self, id) and @stops.keys() == old @stops.keys()
  claim if @stops.has(id) and @shifts.has(tie.shift) {
    @ties.get(id) == tie and keeps_its_own(old @stops[id], @stops[id], tie.way)
  } else {
    identical(self, old self)
  }

  if not @stops.has(id) or not @shifts.has(tie.shift) { return }
  @stops[id] = tie.way.follow(@stops[id], @shifts[tie.shift])
  @ties[id] = tie
}

pub fn Plan.untie(edit self, id: StopId) {
  claim not @ties.has(id) and changes_one_stop(old self, self, id)
  claim differ_only_in_ties(old self, self)

  @ties.swap_remove(id)
}

pub fn Plan.stops_tied_to(self, shift: ShiftId) -> List<StopId> {
  @ties.filter_map((id, tie) => if tie.shift == shift { id } else { none })
}

// No shift is different, nor any other stop or its tie.
spec fn changes_one_stop(before: Plan, after: Plan, id: StopId) -> Bool {
  identical(after, Plan { ..before, stops: after.stops, ties: after.ties })
    and every other: StopId {
      other == id
        or (after.stops.get(other) == before.stops.get(other)
          and after.ties.get(other) == before.ties.get(other))
    }
}

pub spec fn differ_only_in_ties(before: Plan, after: Plan) -> Bool {
  identical(after, Plan { ..before, ties: after.ties })
}

fn Plan.admits_stop(self, stop: Stop) -> Bool {
  @things.has(stop.thing) and @posts.has(stop.post) and is_known(@volunteers, stop.holder)
}

pub fn Plan.name_of(self, id: VolunteerId) -> Text {
  // A slip always has a name on it, and a dropout's duties never look as if nobody had them.
  claim result != ""

  name_or(@volunteers.get(id)?.name else "", "Unnamed volunteer")
}

// The volunteers and the dropouts, with their names, in the order that they were added.
pub fn Plan.everyone(self) -> List<(VolunteerId, Text)> {
  claim every id, _ in @volunteers { result.has((id, @name_of(id))) }
  claim every id: VolunteerId {
    @details_of(id) is none or result.has((id, @name_in_or_out(id)))
  }

  claim every it in result {
    @details_of(it.0) is not none and it.1 == @name_in_or_out(it.0)
  }

  claim every i in 1..result.size { Int(result[i - 1].0) < Int(result[i].0) }

  ids = (@volunteers.keys() + @dropouts.keys()).sorted_by(id => Int(id))
  ids.map(id => (id, @name_in_or_out(id)))
}

fn Plan.name_in_or_out(self, id: VolunteerId) -> Text {
  name_or(@details_of(id)?.name else "", "Unnamed volunteer")
}

pub fn Plan.post_name(self, id: PostId) -> Text {
  name_or(@posts.get(id)?.name else "", "Unnamed post")
}

// A post's shifts are numbered as they're written, as in "Car Park shift 2".
pub fn Plan.shift_name(self, id: ShiftId) -> Text {
  post = @shifts[id].post
  var number = 0
  for other, shift in @shifts {
    if shift.post == post { number += 1 }
    if other == id { break }
  }

  "{@post_name(post)} shift {number}"
}

pub fn Plan.thing_name(self, id: ThingId) -> Text {
  name_or(@things.get(id)?.name else "", "Unnamed thing")
}

fn name_or(name: Str, stand_in: Str) -> Text {
  tidied = tidy(name)
  if tidied.is_blank() { stand_in } else { tidied }
}

// What doesn't show on paper mustn't count as a change of wording, such as spare spaces, or whether
// an accent is a character of its own.
pub fn tidy(text: Str) -> Text {
  // Sending all text through unicode made slips at least 40% slower to write.
  if text.bytes.is_ascii() { return text.words().list().join(" ") }
  shown = unicode.nfc(unicode.split_where(text, is_line_break_hint).join(""))
  unicode.words(shown).join(" ")
}

// A soft hyphen, a zero-width space or a word joiner.
fn is_line_break_hint(c: Char) -> Bool { c is '\u{ad}' | '\u{200b}' | '\u{2060}' }
