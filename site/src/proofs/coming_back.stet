// What dropping out and coming straight back does to the slips.
part of wording

// `Plan.remove_volunteer` and `Plan.bring_back` claim what this requires of the plans.
pub proof fn coming_straight_back_changes_no_slip(
  before: Plan,
  between: Plan,
  after: Plan,
  who: VolunteerId,
  was: Text,
  reader: VolunteerId,
) {
  require before.volunteers.has(who)
  require drops_out(before, between, who, was) and keeps_people_and_duties(before, between)
  require comes_back(between, after, who) and keeps_people_and_duties(between, after)
  require write_all(before) returns _ and write_all(after) returns _

  claim write_all(after).get(reader) == write_all(before).get(reader)

  coming_back_undoes_dropping_out(before, between, after, who, was)
  if before.volunteers.has(reader) {
    same_handovers(before, after)
    shifts = shifts_of(before, reader)
    meetings = meetings_of(handovers.worth_a_line(handovers.called_for(before)), reader)
    same_slip(
      before,
      after,
      reader,
      shifts,
      meetings,
      write_all(before)[reader],
      write_all(after)[reader],
    )
  }
}

// They may still differ in what they remember of dropouts.
spec fn are_alike(before: Plan, after: Plan) -> Bool {
  after.heading == before.heading
    and identical(after.posts, before.posts)
    and identical(after.things, before.things)
    and identical(after.shifts, before.shifts)
    and identical(after.stops, before.stops)
    and every id: VolunteerId { after.volunteers.get(id) == before.volunteers.get(id) }
}

proof fn coming_back_undoes_dropping_out(
  before: Plan,
  between: Plan,
  after: Plan,
  who: VolunteerId,
  was: Text,
) {
  require before.volunteers.has(who)
  require drops_out(before, between, who, was) and keeps_people_and_duties(before, between)
  require comes_back(between, after, who) and keeps_people_and_duties(between, after)
  claim are_alike(before, after)

  maps_go_by_entries()
  prove every id, shift in before.shifts { after.shifts.get(id) == shift }
  prove every id, stop in before.stops { after.stops.get(id) == stop }
}

proof fn same_handovers(before: Plan, after: Plan) {
  require are_alike(before, after)
  claim handovers.called_for(after) == handovers.called_for(before)

  prove every thing in before.things.keys() {
    custody.route(after, thing) == custody.route(before, thing)
  } by {
    // Alike plans are those where any cover's duties have moved to that same cover.
    custody.moving_duties_keeps_route(before, after, :unfilled(""), :unfilled(""), thing)
  }
}

proof fn same_slip(
  before: Plan,
  after: Plan,
  reader: VolunteerId,
  shifts: [Shift],
  meetings: [Handover],
  issued: [Line],
  now: [Line],
) {
  require are_alike(before, after)
  require is_assembled(before, reader, shifts, meetings, issued)
    and is_assembled(after, reader, shifts, meetings, now)

  claim now == issued

  same_head_and_notes(before, after, reader, shifts, things_in(before, meetings))
  same_places(before, after, shifts, meetings, meetings)
  same_day(before, after, reader, shifts, meetings, day_of(issued), day_of(now))
  same_stub(before, after, day_of(issued), day_of(now), things_in(before, meetings))
}

proof fn same_head_and_notes(
  before: Plan,
  after: Plan,
  reader: VolunteerId,
  shifts: [Shift],
  carried: [ThingId],
) {
  require are_alike(before, after) and every id in carried { before.things.has(id) }
  claim head_lines(after, reader) == head_lines(before, reader)
  claim note_lines(after, shifts, carried) == note_lines(before, shifts, carried)

  prove after.volunteers.get(reader) == before.volunteers.get(reader)

  unfold head_lines
}

proof fn same_day(
  before: Plan,
  after: Plan,
  reader: VolunteerId,
  shifts: [Shift],
  meetings: [Handover],
  old_day: [Line],
  new_day: [Line],
) {
  require are_alike(before, after)
  require is_sorted_day(before, reader, shifts, meetings, old_day)
    and is_sorted_day(after, reader, shifts, meetings, new_day)

  claim new_day == old_day

  old_lines = unsorted_day(before, reader, shifts, meetings)
  new_lines = unsorted_day(after, reader, shifts, meetings)
  prove every i in 0..meetings.size { new_lines[i] == old_lines[i] } by {
    same_line(before, after, reader, meetings[i])
  }
}

proof fn same_line(before: Plan, after: Plan, reader: VolunteerId, meeting: Handover) {
  require are_alike(before, after)
  require line_for(before, reader, meeting) returns _ and line_for(after, reader, meeting) returns _
  claim line_for(after, reader, meeting) == line_for(before, reader, meeting)

  unfold giving_line
  unfold taking_line
}
