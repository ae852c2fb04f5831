// What the claims on a plan's edits mean. None of this runs.
part of plan

// Their duties are left under `was`, which is a name that no earlier dropout's are under.
pub spec fn drops_out(before: Plan, after: Plan, who: VolunteerId, was: Text) -> Bool {
  was != ""
    and is_first_of_name(before, was)
    and moves_duties(before, after, :filled(who), :unfilled(was))
    and after.heading == before.heading
    and identical(after.posts, before.posts)
    and identical(after.things, before.things)
    and every id: VolunteerId {
      after.volunteers.get(id) == if id == who { none } else { before.volunteers.get(id) }
    }
}

spec fn is_first_of_name(plan: Plan, name: Text) -> Bool {
  vacancy = Cover.unfilled(name)
  (every _, shift in plan.shifts { shift.cover != vacancy })
    and every _, stop in plan.stops { stop.holder != vacancy }
}

// They're in the plan again, with the duties that are still theirs, and nothing else is different.
pub spec fn comes_back(before: Plan, after: Plan, who: VolunteerId) -> Bool {
  after.heading == before.heading
    and identical(after.posts, before.posts)
    and identical(after.things, before.things)
    and (every id: VolunteerId {
      after.volunteers.get(id)
        == if id == who { before.details_of(who) } else { before.volunteers.get(id) }
    })
    and (every id, shift in before.shifts {
      after.shifts.get(id)
        == if before.owner(shift.cover) == who {
          Shift { ..shift, cover: :filled(who) }
        } else {
          shift
        }
    })
    and (every id, stop in before.stops {
      after.stops.get(id)
        == if before.owner(stop.holder) == who {
          Stop { ..stop, holder: :filled(who) }
        } else {
          stop
        }
    })
}

// In or out, everyone has the same name, phone and duties.
pub spec fn keeps_people_and_duties(before: Plan, after: Plan) -> Bool {
  (every id: VolunteerId { after.details_of(id) == before.details_of(id) })
    and after.shifts.keys() == before.shifts.keys()
    and after.stops.keys() == before.stops.keys()
    and (every id, shift in before.shifts {
      after.owner(after.shifts.get(id)?.cover) == before.owner(shift.cover)
    })
    and (every id, stop in before.stops {
      after.owner(after.stops.get(id)?.holder) == before.owner(stop.holder)
    })
}

// Whose a duty is, whether or not they've dropped out.
spec fn Plan.owner(self, cover: Cover?) -> VolunteerId? {
  match try cover {
    :filled(who) => who
    :unfilled(was) => @left_by.get(was)
  }
}

// Every duty keeps its id, its time, its place and its turn, and those of `from` go to `to`.
pub spec fn moves_duties(before: Plan, after: Plan, from: Cover, to: Cover) -> Bool {
  after.shifts.keys() == before.shifts.keys()
    and after.stops.keys() == before.stops.keys()
    and (every id, shift in before.shifts { after.shifts.get(id) == shift.moved(from, to) })
    and (every id, stop in before.stops { after.stops.get(id) == stop.moved(from, to) })
}

pub spec fn Cover.moved(self, from: Cover, to: Cover) -> Cover {
  if self == from { to } else { self }
}

pub spec fn Shift.moved(self, from: Cover, to: Cover) -> Shift {
  Shift { ..self, cover: @cover.moved(from, to) }
}

pub spec fn Stop.moved(self, from: Cover, to: Cover) -> Stop {
  Stop { ..self, holder: if @holder == from { to } else { @holder } }
}

spec fn keeps_its_own(before: Stop, after: Stop, way: Way) -> Bool {
  after.thing == before.thing
    and (way != :holder_only or (after.time == before.time and after.post == before.post))
    and (way != :as_it_ends or after.holder == before.holder)
}

// Every stop keeps its time, its place and its turn. Those whose shift has gone are untied, and
// become unfilled and no dropout's if they went to its holder.
spec fn lets_go(before: Plan, after: Plan) -> Bool {
  after.stops.keys() == before.stops.keys() and every id, stop in before.stops {
    if before.ties.get(id) is some(tie) and not after.shifts.has(tie.shift) {
      not after.ties.has(id)
        and after.stops.get(id)
          == if tie.way == :as_it_ends { stop } else { Stop { ..stop, holder: :unfilled("") } }
    } else {
      after.ties.get(id) == before.ties.get(id) and after.stops.get(id) == stop
    }
  }
}

// No shift is different, nor any other stop or its tie.
spec fn changes_one_stop(before: Plan, after: Plan, id: StopId) -> Bool {
  identical(after, Plan { ..before, stops: after.stops, ties: after.ties })
    and every other: StopId {
      other == id
        or (after.stops.get(other) == before.stops.get(other)
          and after.ties.get(other) == before.ties.get(other))
    }
}

pub spec fn differ_only_in_ties(before: Plan, after: Plan) -> Bool {
  identical(after, Plan { ..before, ties: after.ties })
}
