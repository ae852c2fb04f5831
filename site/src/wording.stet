// The words on each volunteer's slip. A slip is drawn from these lines alone, and they hold no ids,
// so two slips read the same exactly when their lines are equal.
import json { Json }
import ./clock
import ./custody
import ./handovers { Handover, pass_one_thing }
import ./plan {
  Cover, Plan, PostId, Shift, ThingId, VolunteerId, comes_back, differ_only_in_ties, drops_out,
  keeps_people_and_duties,
}
import ./proofs/lists { filter_after_map }
import ./typed_text { tidy }

part wording_rules
part proofs/assembly
part proofs/coming_back
part proofs/day_order
part proofs/dropout_slips
part proofs/ties
part proofs/wording

// The boxes of the printed form.
pub type Part = corner | head | day | places | notes | stub

// Lines of the day that share a minute come in this order: finish one job, then start the next.
// But a thing that's passed straight on is got directly before it's parted with.
pub table Kind | part: Part {
  number       | :corner
  event        | :head
  date         | :head
  name         | :head
  give         | :day
  finish       | :day
  relieve      | :day
  start        | :day
  get          | :day
  keep         | :day
  spot         | :places
  note         | :notes
  report       | :stub
  sign_for     | :stub
}

// `label` is the place, or whatever else the line is about. `partner` is the other person in a
// handover, and `phone` is theirs.
pub data Line is Json {
  kind: Kind,
  time: Text = "",
  label: Text = "",
  text: Text,
  partner: Text = "",
  phone: Text = "",
}

pub const nobody_yet = "nobody yet (unfilled)"

pub fn write_all(plan: Plan) -> Map<VolunteerId, List<Line>> {
  claim every who: VolunteerId { result.has(who) == plan.volunteers.has(who) }

  // Every handover is on both people's slips, with the same time and place, and gives the other's
  // name and phone.
  claim every who, lines in result { tells_all(plan, handovers.on_slips(plan), who, lines) }

  // Wherever Follow shows a thing in someone's hands, their slip has a line about it at that time.
  claim every who, lines in result { mentions_every_stop(plan, who, lines) }

  // A slip has each of its volunteer's shifts, and all that they need to know to do their duties.
  claim every who, lines in result { briefs_fully(plan, handovers.on_slips(plan), who, lines) }

  // It has nothing else, so nobody is sent to another's shift, or to someone who isn't expecting
  // them.
  claim every who, lines in result { invents_nothing(plan, handovers.on_slips(plan), who, lines) }

  // The day can be done from the top: nobody is told to part with a thing that they don't yet hold.
  claim every who, lines in result {
    reads_in_order(plan, handovers.on_slips(plan), who, day_of(lines))
  }

  claim every _, lines in result { reports_for_first(day_of(lines), lines) }

  // The proofs that compare a slip before and after an edit start from this (proofs/assembly.stet).
  claim every who, lines in result {
    is_assembled(
      plan,
      who,
      shifts_of(plan, who),
      meetings_of(handovers.worth_a_line(handovers.called_for(plan)), who),
      lines,
    )
  }

  all = handovers.on_slips(plan)
  Map.of(plan.volunteers.keys(), who => (who, write(plan, all, who)))
}

fn write(plan: Plan, all: [Handover], who: VolunteerId) -> List<Line> {
  proved require handovers.is_in_route_order(all) and handovers.has_none_to_spare(all)
  proved require handovers.has_every_stop(plan, all)
  claim tells_all(plan, all, who, result)
  claim mentions_every_stop(plan, who, result)
  claim briefs_fully(plan, all, who, result)
  claim invents_nothing(plan, all, who, result)
  claim reads_in_order(plan, all, who, day_of(result))
  claim reports_for_first(day_of(result), result)
  claim is_assembled(plan, who, shifts_of(plan, who), meetings_of(all, who), result)

  shifts = plan.shifts.values().filter(shift => shift.cover == :filled(who))
  meetings = all.filter(handover => handover.involves(who))
  carried =
    plan.things.keys().filter(id => meetings.any(handover => handover.subject == :thing(id)))
  day = day_lines(plan, all, who, shifts)
  head = head_lines(plan, who)
  places = place_lines(plan, shifts, meetings)
  notes = note_lines(plan, shifts, carried)
  stub = stub_lines(plan, day, carried)
  prove meetings == meetings_of(all, who) and carried == things_in(plan, meetings)
  proof boxes_brief_fully(plan, all, who, head, day, places, notes, stub)
  proof telling_all_mentions_every_stop(plan, all, who, head + day + places + notes + stub)
  proof boxes_invent_nothing(plan, all, who, head, day, places, notes, stub)
  proof only_the_day_is_timed(plan, who, shifts, meetings, carried, head, day, places, notes, stub)
  head + day + places + notes + stub
}

fn head_lines(plan: Plan, who: VolunteerId) -> List<Line> {
  claim has_head(plan, who, result)
  claim every line in result { is_head(plan, who, line) }

  [
    Line { kind: :event, text: tidy(plan.heading.title) },
    Line { kind: :date, text: tidy(plan.heading.date) },
    Line { kind: :name, text: plan.name_of(who) },
  ].filter(line => line.text != "")
}

// The order depends only on what the lines say. Otherwise deleting a duty and writing it again
// could shuffle a slip, and call for a reprint.
fn day_lines(plan: Plan, all: [Handover], who: VolunteerId, shifts: [Shift]) -> List<Line> {
  proved require handovers.is_in_route_order(all) and handovers.has_none_to_spare(all)
  proved require shifts == shifts_of(plan, who)
  claim tells_all(plan, all, who, result)
  claim has_shifts(plan, shifts, result)
  claim invents_nothing(plan, all, who, result)
  claim reads_in_order(plan, all, who, result)
  claim every line in result { line.kind.part == :day }
  claim is_sorted_day(plan, who, shifts, meetings_of(all, who), result)

  meetings = all.filter(handover => handover.involves(who))
  lines = unsorted_day(plan, who, shifts, meetings)
  prove every i, meeting in meetings { tells(plan, who, lines[i], meeting) }
  prove tells_all(plan, all, who, lines)
  prove every i, shift in shifts { tells_shift(plan, lines[meetings.size + i], shift) }
  prove invents_nothing(plan, all, who, lines)
  prove meetings == meetings_of(all, who)
  proof meetings_alternate(all, who)
  proof meetings_have_none_to_spare(all, who)
  proof lines_alternate(plan, who, lines, meetings)
  order = day_order(lines, meetings)
  proof order_follows_routes(plan, who, lines, meetings, order)
  proof reordering_keeps_lines(plan, all, who, lines, order.map(i => lines[i]))
  order.map(i => lines[i])
}

fn unsorted_day(plan: Plan, who: VolunteerId, shifts: [Shift], meetings: [Handover]) -> List<Line> {
  meetings.map(it => line_for(plan, who, it)) + shifts.map(shift => start_line(plan, shift))
}

fn line_for(plan: Plan, who: VolunteerId, meeting: Handover) -> Line {
  if meeting.subject is :thing(id) and meeting.from == meeting.to {
    return keeping_line(plan, meeting, id)
  }

  if meeting.from == :filled(who) { giving_line(plan, meeting) } else { taking_line(plan, meeting) }
}

// Gives the position in `lines` of each line of the day, from the top.
fn day_order(lines: [Line], meetings: [Handover]) -> List<Int> {
  proved require gets_then_gives(lines, meetings)
  claim is_permutation(result, range_list(0, lines.size)) and is_day_order(lines, meetings, result)
  claim result.size == 0 or has_least_opening(lines, meetings, result[0])

  ranks = rank_all(lines, meetings)
  order = by_rank(ranks)
  proof ranks_give_day_order(lines, meetings, ranks, order)
  proof least_rank_opens(lines, meetings, ranks, order)
  order
}

fn by_rank(ranks: [Rank]) -> List<Int> {
  claim is_sorted_by(result, ranks)
  claim is_shuffle(result, ranks.size) and is_permutation(result, range_list(0, ranks.size))

  positions = List.filled_by(ranks.size, i => i)

  // The sort's claims need this, and it's slow to find for a rank that holds a list.
  prove is_strict_weak_order(positions, (i, j) => ranks[i] < ranks[j])
  positions.sorted_by(i => ranks[i])
}

// What the day is sorted by: the time, then the kind of line, then the words.
type Rank = (Text, Int, List<Text>)

// `lines` starts with a line for each meeting. A thing's meetings are together, in the order of its
// route, so its lines stay together and in that order wherever they have the same rank.
fn rank_all(lines: [Line], meetings: [Handover]) -> List<Rank> {
  proved require gets_then_gives(lines, meetings)
  claim ranks_follow_routes(lines, meetings, result, meetings.size)
  claim ranks_have_openings(lines, meetings, result, meetings.size)

  var ranks = lines.map(line => rank(line, line))
  for i in 1..meetings.size {
    invariant ranks_follow_routes(lines, meetings, ranks, i)

    // This is why a dropout can't change which line comes first.
    invariant ranks_have_openings(lines, meetings, ranks, i)
    invariant every k, line in lines {
      (k < i and line.kind != :give) or ranks[k].1 == Int(line.kind)
    }

    if not meetings[i].shares_thing_and_minute(meetings[i - 1]) { continue }

    // The thing is kept at two stops in one minute, which stay in the order of its route.
    if lines[i].kind == :keep { ranks[i] = max(ranks[i], ranks[i - 1]) }
    if lines[i].kind != :give { continue }

    // The thing is passed straight on, which mustn't come before it was last parted with.
    var together = rank(lines[i - 1], lines[i])
    if i >= 2 and meetings[i].shares_thing_and_minute(meetings[i - 2]) {
      together = max(together, ranks[i - 2])
    }

    ranks[i - 1] = together
    ranks[i] = together
  }

  ranks
}

// Lines that stand together go where the last of them would. Places count before partners, so that
// a dropout can't change where someone's day begins.
fn rank(first: Line, last: Line) -> Rank {
  words = [last.label, last.text, first.label, last.partner, last.phone, first.partner, first.phone]
  (last.time, Int(last.kind), words)
}

fn start_line(plan: Plan, shift: Shift) -> Line {
  claim tells_shift(plan, result, shift)

  Line {
    kind: :start,
    time: clock.text(shift.start),
    label: plan.post_name(shift.post),
    text: "On duty until {clock.text(shift.end)}",
  }
}

fn giving_line(plan: Plan, handover: Handover) -> Line {
  claim tells_giver(plan, result, handover)

  (kind, text): (Kind, Text) = match (handover.subject, handover.to) {
    (:post, none) => (:finish, "Finish. Nobody relieves you")
    (:post, some(_)) => (:finish, "Relieved by")
    (:thing(id), none) => (:give, "Leave {plan.thing_name(id)} here")
    (:thing(id), some(_)) => (:give, "Give {plan.thing_name(id)} to")
  }

  meeting_line(plan, handover, kind, text, handover.to)
}

fn taking_line(plan: Plan, handover: Handover) -> Line {
  claim tells_taker(plan, result, handover)

  (kind, text): (Kind, Text) = match (handover.subject, handover.from) {
    (:post, _) => (:relieve, "Take over from")
    (:thing(id), none) => (:get, "Pick up {plan.thing_name(id)}")
    (:thing(id), some(_)) => (:get, "Get {plan.thing_name(id)} from")
  }

  meeting_line(plan, handover, kind, text, handover.from)
}

fn keeping_line(plan: Plan, handover: Handover, thing: ThingId) -> Line {
  claim if handover.subject == :thing(thing) { tells_keeper(plan, result, handover) }

  meeting_line(plan, handover, :keep, "Have {plan.thing_name(thing)} with you here", none)
}

fn meeting_line(plan: Plan, handover: Handover, kind: Kind, text: Str, other: Cover?) -> Line {
  line = Line { kind, time: clock.text(handover.time), label: plan.post_name(handover.post), text }
  match other {
    none => line
    some(:unfilled(_)) => Line { ..line, partner: nobody_yet }
    some(:filled(id)) => Line {
      ..line,
      partner: plan.name_of(id),
      phone: tidy(plan.volunteers.get(id)?.phone else ""),
    }
  }
}

// Directions are given for every place that the volunteer goes to, even just for a handover.
fn place_lines(plan: Plan, shifts: [Shift], meetings: [Handover]) -> List<Line> {
  claim has_spots(plan, shifts, meetings, result)
  claim every line in result { is_spot(plan, shifts, meetings, line) }

  lines = plan.posts.keys()
    .filter(id => shifts.any(shift => shift.post == id) or meetings.any(it => it.post == id))
    .flat_map(id => paragraphs(:spot, plan.post_name(id), plan.posts[id].spot))
  prove every id in plan.posts.keys() {
    if goes_to(shifts, meetings, id) {
      includes(lines, paragraphs(:spot, plan.post_name(id), plan.posts[id].spot))
    }
  }

  lines
}

fn note_lines(plan: Plan, shifts: [Shift], carried: [ThingId]) -> List<Line> {
  proved require every id in carried { plan.things.has(id) }
  claim has_notes(plan, shifts, carried, result)
  claim every line in result { is_note(plan, shifts, carried, line) }

  for_posts = plan.posts.keys()
    .filter(id => shifts.any(shift => shift.post == id))
    .flat_map(id => paragraphs(:note, plan.post_name(id), plan.posts[id].instructions))
  prove every id in plan.posts.keys() {
    if stands_at(shifts, id) {
      includes(for_posts, paragraphs(:note, plan.post_name(id), plan.posts[id].instructions))
    }
  }

  prove every id, post in plan.posts {
    if stands_at(shifts, id) {
      has_prose(for_posts, :note, plan.post_name(id), post.instructions)
    }
  }

  prove every line in for_posts { is_note(plan, shifts, carried, line) }
  for_things = carried.flat_map(id => paragraphs(:note, plan.thing_name(id), plan.things[id].note))
  prove every id in carried {
    if plan.things.has(id) {
      includes(for_things, paragraphs(:note, plan.thing_name(id), plan.things[id].note))
    }
  }

  prove every line in for_things { is_note(plan, shifts, carried, line) }
  prove every id, thing in plan.things {
    if carried.has(id) {
      has_prose(for_things, :note, plan.thing_name(id), thing.note)
    }
  }

  for_posts
    + for_things
    + paragraphs(:note, "Everyone", plan.heading.briefing)
    + paragraphs(:note, "Any trouble", plan.heading.contact)
}

fn stub_lines(plan: Plan, day: [Line], carried: [ThingId]) -> List<Line> {
  claim reports_for_first(day, result) and has_receipts(plan, carried, result)
  claim every line in result { is_stub(plan, carried, line) }
  claim result.size == carried.size + 1 and result[0].kind == :report
  claim every i in 1..result.size {
    says(result[i], :sign_for, "Will carry", plan.thing_name(carried[i - 1]))
  }

  report = match day.first() {
    some(first) => Line { kind: :report, label: "Report to", text: "{first.label} by {first.time}" }
    none => Line { kind: :report, label: "In reserve", text: "No duties yet. Stay within reach." }
  }

  [report]
    + carried.map(id => Line { kind: :sign_for, label: "Will carry", text: plan.thing_name(id) })
}

// Each paragraph is a line of its own, so that a change flags no more than it has to.
fn paragraphs(kind: Kind, label: Str, prose: Str) -> List<Line> {
  claim has_prose(result, kind, label, prose)
  claim every line in result { is_from_prose(line, kind, label, prose) }

  prose.lines().filter(it => not it.is_blank()).map(it => Line { kind, label, text: tidy(it) })
}
