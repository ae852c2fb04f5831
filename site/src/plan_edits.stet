// The ways to change a plan, each with its claims on what it does and what it leaves alone.
part of plan

fn Plan.new_id(edit self) -> Int {
  @next_id += 1
  @next_id - 1
}

// Goes back or forward to another version. Ids aren't used again after an Undo, or a new volunteer
// could inherit the issued slip of one who was undone.
pub fn Plan.restore(edit self, version: Plan) {
  claim identical(self, Plan { ..version, next_id: @next_id }) and @next_id >= old @next_id

  self = Plan { ..version, next_id: max(@next_id, version.next_id) }
}

pub fn Plan.set_heading(edit self, heading: Heading) { @heading = heading }

pub fn Plan.add_volunteer(edit self, volunteer: Volunteer) -> ignorable VolunteerId {
  claim not (old @volunteers).has(result) and @volunteers.get(result) == volunteer

  id = VolunteerId(@new_id())
  @volunteers[id] = volunteer
  id
}

// This and the edits below do nothing if they name something that has been removed.
pub fn Plan.set_volunteer(edit self, id: VolunteerId, volunteer: Volunteer) {
  if @volunteers.has(id) { @volunteers[id] = volunteer }
}

// Their duties stay where they were, unfilled, and nobody else's change.
pub fn Plan.remove_volunteer(edit self, who: VolunteerId) {
  spec vacancy = Cover.unfilled(old @dropout_name(who))
  claim not @volunteers.has(who)
  claim every id, other in old @volunteers { id == who or @volunteers.get(id) == other }
  claim @shifts.size == old @shifts.size and @stops.size == old @stops.size
  claim every id, shift in old @shifts {
    @shifts.get(id)
      == if shift.cover == :filled(who) { Shift { ..shift, cover: vacancy } } else { shift }
  }

  claim every id, stop in old @stops {
    @stops.get(id)
      == if stop.holder == :filled(who) { Stop { ..stop, holder: vacancy } } else { stop }
  }

  // This ties it to the proof of what a dropout does to the slips.
  claim drops_out(old self, self, who, old @dropout_name(who))

  // The plan remembers them and which duties are theirs, and still does for earlier dropouts.
  claim keeps_people_and_duties(old self, self)
  claim identical(@ties, old @ties)

  was = @dropout_name(who)
  @replace_cover(:filled(who), :unfilled(was))
  @dropouts[who] = @volunteers.get(who) else return
  @left_by[was] = who
  @volunteers.retain((id, _) => id != who)
}

// A dropout returns under their old id, so their slip is compared with the copy that they hold.
pub fn Plan.bring_back(edit self, who: VolunteerId) {
  claim comes_back(old self, self, who) and identical(@ties, old @ties)

  // They have their name and phone, and take nobody else's duty, even another dropout's.
  claim keeps_people_and_duties(old self, self)

  @volunteers[who] = @dropouts.swap_remove(who) else return
  if @left_by.keys().first_where(name => @left_by[name] == who) is some(was) {
    @left_by.swap_remove(was)
    @replace_cover(:unfilled(was), :filled(who))
  }

  // They go back to their place in the list, or namesakes would change places on the page.
  @volunteers = Map.of(@volunteers.keys().sorted_by(id => Int(id)), id => (id, @volunteers[id]))
}

// Moves every duty at once, as when a reserve takes on all that a dropout left.
pub fn Plan.replace_cover(edit self, from: Cover, to: Cover) {
  // Only the names on duties change, and none does if the stand-in isn't in the plan.
  claim identical(self, Plan { ..old self, shifts: @shifts, stops: @stops })
  claim if to is :filled(who) and not @volunteers.has(who) {
    identical(self, old self)
  } else {
    moves_duties(old self, self, from, to)
  }

  if not is_known(@volunteers, to) { return }
  for _, edit shift in @shifts {
    if shift.cover == from { shift.cover = to }
  }

  for _, edit stop in @stops {
    if stop.holder == from { stop.holder = to }
  }
}

pub fn Plan.add_post(edit self, post: Post) -> ignorable PostId {
  id = PostId(@new_id())
  @posts[id] = post
  id
}

pub fn Plan.set_post(edit self, id: PostId, post: Post) {
  if @posts.has(id) { @posts[id] = post }
}

// A post goes with its shifts. It has to stay while a thing changes hands there, or that handover
// would have no place, and then this returns false.
pub fn Plan.remove_post(edit self, post: PostId) -> Bool {
  claim result == every _, stop in old @stops { stop.post != post }
  claim if result { not @posts.has(post) } else { identical(self, old self) }
  claim every id, other in old @posts { id == post or @posts.get(id) == other }
  claim every id, shift in old @shifts { shift.post == post or @shifts.get(id) == shift }
  claim if result { lets_go(old self, self) }
  claim identical(self, Plan {
    ..old self,
    posts: @posts,
    shifts: @shifts,
    stops: @stops,
    ties: @ties,
  })

  if @stops.any((_, stop) => stop.post == post) { return false }
  @shifts.retain((_, shift) => shift.post != post)
  let_go(edit @stops, edit @ties, @shifts)
  @posts.retain((id, _) => id != post)
  true
}

pub fn Plan.add_shift(edit self, shift: Shift) -> ignorable ShiftId {
  claim if old @admits_shift(shift) { @shifts.get(result) == shift }
  claim identical(self, Plan { ..old self, shifts: @shifts, next_id: @next_id })

  id = ShiftId(@new_id())
  if @admits_shift(shift) { @shifts[id] = shift }
  id
}

// The stops that are tied to it follow.
pub fn Plan.set_shift(edit self, id: ShiftId, shift: Shift) {
  claim identical(self, Plan { ..old self, shifts: @shifts, stops: @stops })
  claim if old @shifts.has(id) and old @admits_shift(shift) { @shifts.get(id) == shift }
  claim every other, it in old @shifts { other == id or @shifts.get(other) == it }

  // No handover is lost, and each changes only in what it takes from this shift.
  claim @stops.keys() == old @stops.keys()
  claim every stop, was in old @stops {
    if @ties.get(stop) is some(tie) and tie.shift == id {
      keeps_its_own(was, @stops[stop], tie.way)
    } else {
      @stops[stop] == was
    }
  }

  if not @shifts.has(id) or not @admits_shift(shift) { return }
  @shifts[id] = shift
  for stop_id, edit stop in @stops {
    if @ties.get(stop_id) is some(tie) and tie.shift == id { stop = tie.way.follow(stop, shift) }
  }
}

fn Way.follow(self, stop: Stop, shift: Shift) -> Stop {
  match self {
    :as_it_starts => Stop { ..stop, time: shift.start, post: shift.post, holder: shift.cover }
    :holder_only => Stop { ..stop, holder: shift.cover }
    :as_it_ends => Stop { ..stop, time: shift.end, post: shift.post }
  }
}

pub fn Plan.remove_shift(edit self, shift: ShiftId) {
  claim every id: ShiftId {
    @shifts.get(id) == if id == shift { none } else { old @shifts.get(id) }
  }

  claim lets_go(old self, self)
  claim identical(self, Plan { ..old self, shifts: @shifts, stops: @stops, ties: @ties })

  @shifts.retain((id, _) => id != shift)
  let_go(edit @stops, edit @ties, @shifts)
}

// Unties the stops whose shifts have been removed.
fn let_go(edit stops: Map<StopId, Stop>, edit ties: Map<StopId, Tie>, shifts: Map<ShiftId, Shift>) {
  claim stops.keys() == old stops.keys()
  claim every id, tie in ties { (old ties).get(id) == tie and shifts.has(tie.shift) }
  claim every id, stop in old stops {
    stops.get(id)
      == if (old ties).get(id) is some(tie)
          and not shifts.has(tie.shift)
          and tie.way != :as_it_ends {
            Stop { ..stop, holder: :unfilled("") }
          } else {
            stop
          }
  }

  for id, edit stop in stops {
    if ties.get(id) is some(tie) and not shifts.has(tie.shift) and tie.way.sets_holder() {
      stop.holder = simply_unfilled
    }
  }

  ties.retain((_, tie) => shifts.has(tie.shift))
}

fn Plan.admits_shift(self, shift: Shift) -> Bool {
  @posts.has(shift.post) and is_known(@volunteers, shift.cover)
}

pub fn Plan.add_thing(edit self, thing: Thing) -> ignorable ThingId {
  id = ThingId(@new_id())
  @things[id] = thing
  id
}

pub fn Plan.set_thing(edit self, id: ThingId, thing: Thing) {
  if @things.has(id) { @things[id] = thing }
}

pub fn Plan.remove_thing(edit self, thing: ThingId) {
  claim not @things.has(thing)
  claim every id, other in old @things { id == thing or @things.get(id) == other }
  claim every id, stop in old @stops { stop.thing == thing or @stops.get(id) == stop }
  claim every id, _ in @stops { @ties.get(id) == old @ties.get(id) }
  claim identical(self, Plan { ..old self, things: @things, stops: @stops, ties: @ties })

  @stops.retain((_, stop) => stop.thing != thing)
  @ties.retain((id, _) => @stops.has(id))
  @things.retain((id, _) => id != thing)
}

pub fn Plan.add_stop(edit self, stop: Stop) -> ignorable StopId {
  claim not @ties.has(result)
    and identical(self, Plan { ..old self, stops: @stops, next_id: @next_id })

  id = StopId(@new_id())
  if @admits_stop(stop) { @stops[id] = stop }
  id
}

// What's written by hand wins, so it's the tie that gives way, and never the shift.
pub fn Plan.set_stop(edit self, id: StopId, stop: Stop) {
  claim changes_one_stop(old self, self, id)
  claim if old @stops.has(id) and old @admits_stop(stop) { @stops.get(id) == stop }

  // A tie stays if it still can, and only "as it starts" has another way to fall back on.
  claim @ties.get(id) == match old @ties.get(id) {
    some(tie) if agrees(@stops[id], @shifts[tie.shift], tie.way) => some(tie)
    some(tie) if tie.way == :as_it_starts and @stops[id].holder == @shifts[tie.shift].cover =>
      some(Tie { ..tie, way: :holder_only })
    else => none
  }

  if not @stops.has(id) or not @admits_stop(stop) { return }
  was = replace(edit @stops[id], stop)
  tie = @ties.get(id) else return
  is_moved = stop.time != was.time or stop.post != was.post
  match way_after_edit(tie.way, is_moved, stop.holder != was.holder) {
    some(way) => @ties[id] = Tie { ..tie, way }
    none => @ties.swap_remove(id)
  }
}

// What's left of a tie once its stop has been edited by hand.
table way_after_edit(way: Way, is_moved: Bool, has_new_holder: Bool) -> Way? {
  :as_it_starts or :holder_only | _    | true => none
  :as_it_starts                 | true | _    => Way.holder_only
  :as_it_ends                   | true | _    => none
  _                             | _    | _    => way
}

pub fn Plan.remove_stop(edit self, stop: StopId) {
  claim not @stops.has(stop) and changes_one_stop(old self, self, stop)

  @stops.retain((id, _) => id != stop)
  @ties.swap_remove(stop)
}

// The stop takes from the shift whatever the tie calls for.
pub fn Plan.tie(edit self, id: StopId, tie: Tie) {
  claim changes_one_stop(old self, self, id) and @stops.keys() == old @stops.keys()
  claim if @stops.has(id) and @shifts.has(tie.shift) {
    @ties.get(id) == tie and keeps_its_own(old @stops[id], @stops[id], tie.way)
  } else {
    identical(self, old self)
  }

  if not @stops.has(id) or not @shifts.has(tie.shift) { return }
  @stops[id] = tie.way.follow(@stops[id], @shifts[tie.shift])
  @ties[id] = tie
}

pub fn Plan.untie(edit self, id: StopId) {
  claim not @ties.has(id) and changes_one_stop(old self, self, id)
  claim differ_only_in_ties(old self, self)

  @ties.swap_remove(id)
}

fn Plan.admits_stop(self, stop: Stop) -> Bool {
  @things.has(stop.thing) and @posts.has(stop.post) and is_known(@volunteers, stop.holder)
}
