// What the claims on slips mean. None of this runs.
part of wording

spec fn shifts_of(plan: Plan, who: VolunteerId) -> [Shift] {
  plan.shifts.values().filter(shift => shift.cover == :filled(who))
}

spec fn meetings_of(all: [Handover], who: VolunteerId) -> [Handover] {
  all.filter(handover => handover.from == :filled(who) or handover.to == :filled(who))
}

spec fn things_in(plan: Plan, meetings: [Handover]) -> [ThingId] {
  claim every id in result { plan.things.has(id) }

  plan.things.keys().filter(id => meetings.any(handover => handover.subject == :thing(id)))
}

spec fn tells_all(plan: Plan, all: [Handover], who: VolunteerId, lines: [Line]) -> Bool {
  opaque
  every handover in all {
    if handover.from == :filled(who) or handover.to == :filled(who) {
      any line in lines { tells(plan, who, line, handover) }
    }
  }
}

spec fn tells(plan: Plan, who: VolunteerId, line: Line, handover: Handover) -> Bool {
  match (handover.from == :filled(who), handover.to == :filled(who)) {
    (true, false) => tells_giver(plan, line, handover)
    (false, true) => tells_taker(plan, line, handover)
    (true, true) => tells_keeper(plan, line, handover)
    (false, false) => false
  }
}

spec fn tells_giver(plan: Plan, line: Line, handover: Handover) -> Bool {
  line.kind == (if handover.subject == :post { Kind.finish } else { Kind.give })
    and arranges(plan, line, handover, handover.to)
}

spec fn tells_taker(plan: Plan, line: Line, handover: Handover) -> Bool {
  line.kind == (if handover.subject == :post { Kind.relieve } else { Kind.get })
    and arranges(plan, line, handover, handover.from)
}

spec fn tells_keeper(plan: Plan, line: Line, handover: Handover) -> Bool {
  line.kind == :keep and arranges(plan, line, handover, none)
}

spec fn arranges(plan: Plan, line: Line, handover: Handover, other: Cover?) -> Bool {
  opaque
  line.time == clock.text(handover.time)
    and line.label == plan.post_name(handover.post)
    and (if handover.subject is :thing(id) {
      line.text.contains(plan.thing_name(id))
    } else {
      true
    })
    and match other {
      some(:filled(id)) => line.partner == plan.name_of(id)
        and line.phone == tidy(plan.volunteers.get(id)?.phone else "")
      some(:unfilled(_)) => line.partner == nobody_yet and line.phone == ""
      none => line.partner == "" and line.phone == ""
    }
}

// This goes by the plan's own stops, so it would notice one that the handovers leave out.
spec fn mentions_every_stop(plan: Plan, who: VolunteerId, lines: [Line]) -> Bool {
  opaque
  every _, stop in plan.stops {
    stop.holder != :filled(who) or any line in lines {
      line.time == clock.text(stop.time) and line.text.contains(plan.thing_name(stop.thing))
    }
  }
}

spec fn briefs_fully(plan: Plan, all: [Handover], who: VolunteerId, lines: [Line]) -> Bool {
  opaque
  (shifts, meetings) = (shifts_of(plan, who), meetings_of(all, who))
  has_head(plan, who, lines)
    and has_shifts(plan, shifts, lines)
    and has_spots(plan, shifts, meetings, lines)
    and has_notes(plan, shifts, things_in(plan, meetings), lines)
    and has_receipts(plan, things_in(plan, meetings), lines)
}

spec fn invents_nothing(plan: Plan, all: [Handover], who: VolunteerId, lines: [Line]) -> Bool {
  opaque
  (shifts, meetings) = (shifts_of(plan, who), meetings_of(all, who))
  every line in lines {
    match line.kind {
      :number => false  // It depends on what's been issued, so numbering.stet adds it.
      :event | :date | :name => is_head(plan, who, line)
      :give | :finish | :relieve | :get | :keep => any handover in all {
        tells(plan, who, line, handover)
      }
      :start => any shift in shifts { tells_shift(plan, line, shift) }
      :spot => is_spot(plan, shifts, meetings, line)
      :note => is_note(plan, shifts, things_in(plan, meetings), line)
      :report | :sign_for => is_stub(plan, things_in(plan, meetings), line)
    }
  }
}

spec fn day_of(lines: [Line]) -> [Line] { lines.filter(line => line.kind.part == :day) }

// The day has one line for each meeting and each shift, in order of time.
spec fn reads_in_order(plan: Plan, all: [Handover], who: VolunteerId, day: [Line]) -> Bool {
  opaque
  meetings = meetings_of(all, who)
  day.size == meetings.size + shifts_of(plan, who).size
    and (every j in 0..day.size {
      every i in 0..j { day[i].time <= day[j].time }
    })
    and any rows: List<Int> { follows_routes(plan, who, meetings, day, rows) }
}

// Lines hold no ids, and two may read alike, so `rows` says which is meant for each meeting.
spec fn follows_routes(
  plan: Plan,
  who: VolunteerId,
  meetings: [Handover],
  day: [Line],
  rows: [Int],
) -> Bool {
  opaque
  rows.size == meetings.size and every i, meeting in meetings {
    0 <= rows[i] < day.size
      and tells(plan, who, day[rows[i]], meeting)
      and (every k in 0..i {
        if pass_one_thing(meetings[k], meeting) { rows[k] < rows[i] } else { rows[k] != rows[i] }
      })
      and if meeting.subject != :post and meeting.from == :filled(who) {
        was_got(who, meetings, i)
          and (meeting.to == :filled(who)
            or meetings[i - 1].time != meeting.time
            or rows[i] == rows[i - 1] + 1)
      }
  }
}

// The meeting before this one gave them the same thing.
spec fn was_got(who: VolunteerId, meetings: [Handover], i: Int) -> Bool {
  0 < i < meetings.size
    and meetings[i - 1].subject == meetings[i].subject
    and meetings[i - 1].to == :filled(who)
}

// The stub sends someone to the first line of their day, and only a reserve has no such line.
spec fn reports_for_first(day: [Line], lines: [Line]) -> Bool {
  (any line in lines { line.kind == :report }) and every line in lines {
    line.kind != :report or match day.first() {
      some(first) => line.label == "Report to" and line.text == "{first.label} by {first.time}"
      none => line.label == "In reserve" and line.text == "No duties yet. Stay within reach."
    }
  }
}

spec fn has_head(plan: Plan, who: VolunteerId, lines: [Line]) -> Bool {
  opaque
  (title, date) = (tidy(plan.heading.title), tidy(plan.heading.date))
  (title == "" or any line in lines { says(line, :event, "", title) })
    and (date == "" or any line in lines { says(line, :date, "", date) })
    and any line in lines { says(line, :name, "", plan.name_of(who)) }
}

spec fn is_head(plan: Plan, who: VolunteerId, line: Line) -> Bool {
  opaque
  says(line, :event, "", tidy(plan.heading.title))
    or says(line, :date, "", tidy(plan.heading.date))
    or says(line, :name, "", plan.name_of(who))
}

spec fn has_shifts(plan: Plan, shifts: [Shift], lines: [Line]) -> Bool {
  opaque
  every shift in shifts {
    any line in lines { tells_shift(plan, line, shift) }
  }
}

spec fn tells_shift(plan: Plan, line: Line, shift: Shift) -> Bool {
  line.kind == :start
    and line.time == clock.text(shift.start)
    and line.label == plan.post_name(shift.post)
    and line.text == "On duty until {clock.text(shift.end)}"
    and names_nobody(line)
}

spec fn has_spots(plan: Plan, shifts: [Shift], meetings: [Handover], lines: [Line]) -> Bool {
  opaque
  every id, post in plan.posts {
    not goes_to(shifts, meetings, id) or has_prose(lines, :spot, plan.post_name(id), post.spot)
  }
}

spec fn is_spot(plan: Plan, shifts: [Shift], meetings: [Handover], line: Line) -> Bool {
  opaque
  any id, post in plan.posts {
    goes_to(shifts, meetings, id) and is_from_prose(line, :spot, plan.post_name(id), post.spot)
  }
}

spec fn goes_to(shifts: [Shift], meetings: [Handover], post: PostId) -> Bool {
  stands_at(shifts, post) or any handover in meetings { handover.post == post }
}

spec fn stands_at(shifts: [Shift], post: PostId) -> Bool {
  any shift in shifts { shift.post == post }
}

spec fn has_notes(plan: Plan, shifts: [Shift], carried: [ThingId], lines: [Line]) -> Bool {
  opaque
  for_posts = every id, post in plan.posts {
    not stands_at(shifts, id) or has_prose(lines, :note, plan.post_name(id), post.instructions)
  }

  for_things = every id, thing in plan.things {
    not carried.has(id) or has_prose(lines, :note, plan.thing_name(id), thing.note)
  }

  for_posts
    and for_things
    and has_prose(lines, :note, "Everyone", plan.heading.briefing)
    and has_prose(lines, :note, "Any trouble", plan.heading.contact)
}

spec fn is_note(plan: Plan, shifts: [Shift], carried: [ThingId], line: Line) -> Bool {
  opaque
  for_post = any id, post in plan.posts {
    stands_at(shifts, id) and is_from_prose(line, :note, plan.post_name(id), post.instructions)
  }

  for_thing = any id, thing in plan.things {
    carried.has(id) and is_from_prose(line, :note, plan.thing_name(id), thing.note)
  }

  for_post
    or for_thing
    or is_from_prose(line, :note, "Everyone", plan.heading.briefing)
    or is_from_prose(line, :note, "Any trouble", plan.heading.contact)
}

spec fn has_receipts(plan: Plan, carried: [ThingId], lines: [Line]) -> Bool {
  opaque
  every id in carried {
    any line in lines { says(line, :sign_for, "Will carry", plan.thing_name(id)) }
  }
}

spec fn is_stub(plan: Plan, carried: [ThingId], line: Line) -> Bool {
  opaque
  (line.kind == :report and line.time == "" and names_nobody(line))
    or any id in carried { says(line, :sign_for, "Will carry", plan.thing_name(id)) }
}

spec fn has_prose(lines: [Line], kind: Kind, label: Str, prose: Str) -> Bool {
  opaque
  every paragraph in prose.lines() {
    paragraph.is_blank() or any line in lines { says(line, kind, label, tidy(paragraph)) }
  }
}

spec fn is_from_prose(line: Line, kind: Kind, label: Str, prose: Str) -> Bool {
  opaque
  any paragraph in prose.lines() {
    not paragraph.is_blank() and says(line, kind, label, tidy(paragraph))
  }
}

spec fn says(line: Line, kind: Kind, label: Str, text: Str) -> Bool {
  line.kind == kind
    and line.time == ""
    and line.label == label
    and line.text == text
    and names_nobody(line)
}

spec fn names_nobody(line: Line) -> Bool { line.partner == "" and line.phone == "" }
