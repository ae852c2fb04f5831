// How a slip is put together, so that two can be compared box by box. The proofs about dropping out
// and about coming back both do that.
part of wording

spec fn is_assembled(
  plan: Plan,
  who: VolunteerId,
  shifts: [Shift],
  meetings: [Handover],
  slip: [Line],
) -> Bool {
  opaque
  (day, carried) = (day_of(slip), things_in(plan, meetings))
  is_sorted_day(plan, who, shifts, meetings, day)
    and head_lines(plan, who) returns _
    and place_lines(plan, shifts, meetings) returns _
    and note_lines(plan, shifts, carried) returns _
    and stub_lines(plan, day, carried) returns _
    and slip
      == head_lines(plan, who)
        + day
        + place_lines(plan, shifts, meetings)
        + note_lines(plan, shifts, carried)
        + stub_lines(plan, day, carried)
}

spec fn is_sorted_day(
  plan: Plan,
  who: VolunteerId,
  shifts: [Shift],
  meetings: [Handover],
  day: [Line],
) -> Bool {
  opaque
  unsorted_day(plan, who, shifts, meetings) returns _
    and is_sorting(unsorted_day(plan, who, shifts, meetings), meetings, day)
}

spec fn is_sorting(lines: [Line], meetings: [Handover], day: [Line]) -> Bool {
  gets_then_gives(lines, meetings)
    and day_order(lines, meetings) returns _
    and is_shuffle(day_order(lines, meetings), lines.size)
    and day == day_order(lines, meetings).map(i => lines[i])
}

proof fn same_places(
  before: Plan,
  after: Plan,
  shifts: [Shift],
  met: [Handover],
  meets: [Handover],
) {
  require identical(after.posts, before.posts)
  require meets.size == met.size and every i in 0..met.size { meets[i].post == met[i].post }
  require place_lines(after, shifts, meets) returns _ and place_lines(before, shifts, met) returns _
  claim place_lines(after, shifts, meets) == place_lines(before, shifts, met)

  prove after.posts.keys() == before.posts.keys()

  filter_same(
    before.posts.keys(),
    id => shifts.any(shift => shift.post == id) or meets.any(it => it.post == id),
    id => shifts.any(shift => shift.post == id) or met.any(it => it.post == id),
  )
  visited = before.posts.keys()
    .filter(id => shifts.any(shift => shift.post == id) or met.any(it => it.post == id))
  unfold place_lines
  prove place_lines(before, shifts, met)
    == visited.flat_map(id => paragraphs(:spot, before.post_name(id), before.posts[id].spot))
  prove place_lines(after, shifts, meets)
    == visited.flat_map(id => paragraphs(:spot, after.post_name(id), after.posts[id].spot))
}

spec fn begin_alike(one: [Line], other: [Line]) -> Bool {
  one.size == other.size
    and (one.size == 0 or (one[0].time == other[0].time and one[0].label == other[0].label))
}

proof fn same_stub(
  before: Plan,
  after: Plan,
  old_day: [Line],
  new_day: [Line],
  carried: [ThingId],
) {
  require identical(after.things, before.things) and begin_alike(new_day, old_day)
  require stub_lines(after, new_day, carried) returns _
    and stub_lines(before, old_day, carried) returns _
  claim stub_lines(after, new_day, carried) == stub_lines(before, old_day, carried)
}
