// The lemmas that carry what's claimed of each box over to the whole slip.
part of wording

spec fn includes(whole: [Line], piece: [Line]) -> Bool {
  every line in piece { whole.has(line) }
}

proof fn prose_is_kept(whole: [Line], piece: [Line], kind: Kind, label: Str, prose: Str) {
  about has_prose(whole, kind, label, prose), has_prose(piece, kind, label, prose)

  require includes(whole, piece) and has_prose(piece, kind, label, prose)

  claim has_prose(whole, kind, label, prose)
}

proof fn boxes_brief_fully(
  plan: Plan,
  all: [Handover],
  who: VolunteerId,
  head: [Line],
  day: [Line],
  places: [Line],
  notes: [Line],
  stub: [Line],
) {
  spec shifts = shifts_of(plan, who)
  spec meetings = meetings_of(all, who)
  spec carried = things_in(plan, meetings)
  spec slip = head + day + places + notes + stub

  require has_head(plan, who, head)
  require tells_all(plan, all, who, day) and has_shifts(plan, shifts, day)
  require has_spots(plan, shifts, meetings, places)
  require has_notes(plan, shifts, carried, notes)
  require has_receipts(plan, carried, stub)

  claim tells_all(plan, all, who, slip) and briefs_fully(plan, all, who, slip)

  prove includes(slip, notes) and has_notes(plan, shifts, carried, slip)
}

proof fn telling_all_mentions_every_stop(
  plan: Plan,
  all: [Handover],
  who: VolunteerId,
  slip: [Line],
) {
  require handovers.has_every_stop(plan, all) and tells_all(plan, all, who, slip)
  claim mentions_every_stop(plan, who, slip)
}

proof fn boxes_invent_nothing(
  plan: Plan,
  all: [Handover],
  who: VolunteerId,
  head: [Line],
  day: [Line],
  places: [Line],
  notes: [Line],
  stub: [Line],
) {
  spec shifts = shifts_of(plan, who)
  spec meetings = meetings_of(all, who)
  spec carried = things_in(plan, meetings)

  require every line in head { is_head(plan, who, line) }
  require invents_nothing(plan, all, who, day)
  require every line in places { is_spot(plan, shifts, meetings, line) }
  require every line in notes { is_note(plan, shifts, carried, line) }
  require every line in stub { is_stub(plan, carried, line) }

  claim invents_nothing(plan, all, who, head + day + places + notes + stub)

  prove invents_nothing(plan, all, who, head)
}

proof fn only_the_day_is_timed(
  plan: Plan,
  who: VolunteerId,
  shifts: [Shift],
  meetings: [Handover],
  carried: [ThingId],
  head: [Line],
  day: [Line],
  places: [Line],
  notes: [Line],
  stub: [Line],
) {
  spec slip = head + day + places + notes + stub

  require every line in head { is_head(plan, who, line) }
  require every line in day { line.kind.part == :day }
  require every line in places { is_spot(plan, shifts, meetings, line) }
  require every line in notes { is_note(plan, shifts, carried, line) }
  require reports_for_first(day, stub) and every line in stub { is_stub(plan, carried, line) }

  claim day_of(slip) == day and reports_for_first(day, slip)

  prove every line in head { line.kind.part == :head }
  prove every line in places { line.kind == :spot }
  prove every line in notes { line.kind == :note }
  prove day_of(head) == [] and day_of(places) == [] and day_of(notes) == [] and day_of(stub) == []
}

proof fn reordering_keeps_lines(
  plan: Plan,
  all: [Handover],
  who: VolunteerId,
  lines: [Line],
  day: [Line],
) {
  require includes(day, lines) and includes(lines, day)
  require tells_all(plan, all, who, lines) and has_shifts(plan, shifts_of(plan, who), lines)
  require invents_nothing(plan, all, who, lines)
  claim tells_all(plan, all, who, day) and has_shifts(plan, shifts_of(plan, who), day)
  claim invents_nothing(plan, all, who, day)
}
