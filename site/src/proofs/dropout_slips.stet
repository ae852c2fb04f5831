// What a dropout does to the slips.
part of wording

// `Plan.remove_volunteer` claims `drops_out`. `name` is what the slips called the dropout, and
// `was` is what their duties are left under.
pub proof fn dropout_changes_only_their_name(
  before: Plan,
  after: Plan,
  who: VolunteerId,
  name: Text,
  was: Text,
  reader: VolunteerId,
) {
  require drops_out(before, after, who, was)
    and before.name_of(who) returns _
    and name == before.name_of(who)
  require after.volunteers.has(reader)
  require write_all(before) returns _ and write_all(after) returns _

  spec issued = write_all(before)[reader]
  spec now = write_all(after)[reader]

  // A slip that didn't name them is the same, word for word, so it needs no reprint.
  claim if every line in issued { line.partner != name } { now == issued }

  // On any other, only their name and phone change. No line comes or goes, and the stub stays.
  claim match_but_for(name, now, issued)

  shifts = shifts_of(before, reader)
  met = meetings_of(handovers.worth_a_line(handovers.called_for(before)), reader)
  meets = met.map(it => it.vacated(who, was))
  dropout_keeps_duties(before, after, who, was, reader)
  prove is_assembled(before, reader, shifts, met, issued)
  dropout_keeps_slip(before, after, who, name, was, reader, shifts, met, issued, now)
}

// Lines that differ only in a name are in order of it, so a blanked one may move among them.
spec fn match_but_for(name: Text, these: [Line], those: [Line]) -> Bool {
  is_permutation(these.map(line => blanked(line, name)), those.map(line => blanked(line, name)))
}

spec fn blanked(line: Line, name: Text) -> Line {
  if line.partner == name { Line { ..line, partner: nobody_yet, phone: "" } } else { line }
}

proof fn dropout_keeps_slip(
  before: Plan,
  after: Plan,
  who: VolunteerId,
  name: Text,
  was: Text,
  reader: VolunteerId,
  shifts: [Shift],
  met: [Handover],
  issued: [Line],
  now: [Line],
) {
  spec meets = met.map(it => it.vacated(who, was))

  require drops_out(before, after, who, was)
    and before.name_of(who) returns _
    and name == before.name_of(who)
    and reader != who
  require every it in met { it.involves(reader) }
  require is_assembled(before, reader, shifts, met, issued)
    and is_assembled(after, reader, shifts, meets, now)

  claim if every line in issued { line.partner != name } { now == issued }
  claim match_but_for(name, now, issued)

  unfold is_assembled(before, reader, shifts, met, issued)
  unfold is_assembled(after, reader, shifts, meets, now)
  dropout_keeps_boxes(before, after, who, was, reader, shifts, met)
  same_places(before, after, shifts, met, meets)
  dropout_keeps_day(before, after, who, name, was, reader, shifts, met, day_of(issued), day_of(now))
  carried = things_in(before, met)
  same_stub(before, after, day_of(issued), day_of(now), carried)
  (head, stub) = (head_lines(before, reader), stub_lines(before, day_of(issued), carried))
  rest = place_lines(before, shifts, met) + note_lines(before, shifts, carried) + stub
  prove issued == head + day_of(issued) + rest and now == head + day_of(now) + rest
  boxes_match(name, head, day_of(now), day_of(issued), rest)
}

proof fn dropout_keeps_duties(
  before: Plan,
  after: Plan,
  who: VolunteerId,
  was: Text,
  reader: VolunteerId,
) {
  require drops_out(before, after, who, was) and reader != who
  claim shifts_of(after, reader) == shifts_of(before, reader)
  claim meetings_of(handovers.worth_a_line(handovers.called_for(after)), reader)
    == meetings_of(handovers.worth_a_line(handovers.called_for(before)), reader)
      .map(it => it.vacated(who, was))

  handovers.dropout_keeps_lines(before, after, who, was)
  prove after.shifts.values()
    == before.shifts.values().map(it => it.moved(:filled(who), :unfilled(was)))
  filter_after_map(
    before.shifts.values(),
    it => it.moved(:filled(who), :unfilled(was)),
    it => it.cover == :filled(reader),
    it => it.cover == :filled(reader),
  )
  filter_after_map(
    handovers.worth_a_line(handovers.called_for(before)),
    it => it.vacated(who, was),
    it => it.from == :filled(reader) or it.to == :filled(reader),
    it => it.from == :filled(reader) or it.to == :filled(reader),
  )
}

proof fn dropout_keeps_boxes(
  before: Plan,
  after: Plan,
  who: VolunteerId,
  was: Text,
  reader: VolunteerId,
  shifts: [Shift],
  met: [Handover],
) {
  spec meets = met.map(it => it.vacated(who, was))
  spec carried = things_in(before, met)

  require drops_out(before, after, who, was) and reader != who

  claim things_in(after, meets) == carried
  claim head_lines(after, reader) == head_lines(before, reader)
  claim note_lines(after, shifts, carried) == note_lines(before, shifts, carried)

  prove every id: ThingId {
    meets.any(it => it.subject == :thing(id)) == met.any(it => it.subject == :thing(id))
  }

  prove after.volunteers.get(reader) == before.volunteers.get(reader)
  prove after.things.keys() == before.things.keys()
  filter_same(
    before.things.keys(),
    id => meets.any(it => it.subject == :thing(id)),
    id => met.any(it => it.subject == :thing(id)),
  )
  unfold head_lines
}

proof fn dropout_keeps_day(
  before: Plan,
  after: Plan,
  who: VolunteerId,
  name: Text,
  was: Text,
  reader: VolunteerId,
  shifts: [Shift],
  met: [Handover],
  old_day: [Line],
  new_day: [Line],
) {
  spec meets = met.map(it => it.vacated(who, was))

  require drops_out(before, after, who, was)
    and before.name_of(who) returns _
    and name == before.name_of(who)
    and reader != who
  require every it in met { it.involves(reader) }
  require is_sorted_day(before, reader, shifts, met, old_day)
    and is_sorted_day(after, reader, shifts, meets, new_day)

  claim if every line in old_day { line.partner != name } { new_day == old_day }
  claim match_but_for(name, new_day, old_day) and begin_alike(new_day, old_day)

  old_lines = unsorted_day(before, reader, shifts, met)
  new_lines = unsorted_day(after, reader, shifts, meets)
  prove every i in 0..met.size {
    if met[i].involves(who) {
      old_lines[i].partner == name and new_lines[i] == blanked(old_lines[i], name)
    } else {
      new_lines[i] == old_lines[i]
    }
  } by {
    dropout_blanks_line(before, after, who, name, was, reader, met[i])
  }

  sortings_match(name, new_lines, meets, new_day, old_lines, met, old_day)
  prove includes(old_day, old_lines)
  prove if every line in old_day { line.partner != name } {
    meets == met and new_lines == old_lines
  }
}

proof fn dropout_blanks_line(
  before: Plan,
  after: Plan,
  who: VolunteerId,
  name: Text,
  was: Text,
  reader: VolunteerId,
  meeting: Handover,
) {
  require drops_out(before, after, who, was)
    and before.name_of(who) returns _
    and name == before.name_of(who)
    and reader != who
  require meeting.involves(reader)
  require line_for(before, reader, meeting) returns _
    and line_for(after, reader, meeting.vacated(who, was)) returns _

  spec issued = line_for(before, reader, meeting)
  spec now = line_for(after, reader, meeting.vacated(who, was))
  claim if meeting.involves(who) {
    issued.partner == name and now == blanked(issued, name)
  } else {
    now == issued
  }

  unfold giving_line
  unfold taking_line
}

proof fn sortings_match(
  name: Text,
  new_lines: [Line],
  meets: [Handover],
  new_day: [Line],
  old_lines: [Line],
  met: [Handover],
  old_day: [Line],
) {
  require is_sorting(new_lines, meets, new_day) and is_sorting(old_lines, met, old_day)
  require new_lines.size == old_lines.size and meets.size == met.size
  require every i, line in old_lines { new_lines[i] == line or new_lines[i] == blanked(line, name) }
  require every i, it in met { meets[i].subject == it.subject and meets[i].time == it.time }
  claim match_but_for(name, new_day, old_day) and begin_alike(new_day, old_day)

  (new_order, old_order) = (day_order(new_lines, meets), day_order(old_lines, met))

  // Each day is a shuffle of its unsorted lines, and those are equal once the name is blanked.
  shuffle_is_permutation(old_lines, old_order)
  shuffle_is_permutation(new_lines, new_order)
  permutation_map(new_day, new_lines, line => blanked(line, name))
  permutation_map(old_day, old_lines, line => blanked(line, name))
  prove new_lines.map(line => blanked(line, name)) == old_lines.map(line => blanked(line, name))
  prove every i in 0..old_lines.size {
    opening(new_lines, meets, i) == opening(old_lines, met, i)
      and can_open(meets, i) == can_open(met, i)
  }

  prove old_lines.size == 0
    or opening(new_lines, meets, new_order[0]) == opening(old_lines, met, old_order[0])
}

proof fn shuffle_is_permutation(lines: [Line], order: [Int]) {
  require is_shuffle(order, lines.size) and is_permutation(order, range_list(0, lines.size))
  claim is_permutation(order.map(i => lines[i]), lines)

  prove range_list(0, lines.size).map(i => lines[i]) == lines
}

proof fn boxes_match(name: Text, head: [Line], new_day: [Line], old_day: [Line], rest: [Line]) {
  require match_but_for(name, new_day, old_day)
  claim match_but_for(name, head + new_day + rest, head + old_day + rest)

  (top, bottom) = (head.map(line => blanked(line, name)), rest.map(line => blanked(line, name)))
  prove (head + new_day + rest).map(line => blanked(line, name))
    == top + new_day.map(line => blanked(line, name)) + bottom
}
