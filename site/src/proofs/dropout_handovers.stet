// What a dropout does to the handovers.
part of handovers

pub spec fn Handover.vacated(self, who: VolunteerId, name: Text) -> Handover {
  Handover {
    ..self,
    from: @from.map(it => it.moved(:filled(who), :unfilled(name))),
    to: @to.map(it => it.moved(:filled(who), :unfilled(name))),
  }
}

// No handover comes, goes or moves. The dropout's side of theirs becomes unfilled.
pub proof fn dropout_keeps_handovers(before: Plan, after: Plan, who: VolunteerId, name: Text) {
  require drops_out(before, after, who, name)
  claim called_for(after) == called_for(before).map(it => it.vacated(who, name))
  claim lacks_name(called_for(before), name)

  (posts, things) = (before.posts.keys(), before.things.keys())
  prove every post in posts {
    shift_ends(shifts_at(after, post))
      == shift_ends(shifts_at(before, post)).map(it => it.vacated(who, name))
  } by {
    dropout_keeps_ends(before, after, who, name, post)
  }

  prove every thing in things {
    passes_along(custody.route(after, thing))
      == passes_along(custody.route(before, thing)).map(it => it.vacated(who, name))
  } by {
    dropout_keeps_passes(before, after, who, name, thing)
  }

  ends = posts.flat_map(post => shift_ends(shifts_at(before, post)))
  passes = things.flat_map(thing => passes_along(custody.route(before, thing)))
  flat_map_after_map(
    posts,
    post => shift_ends(shifts_at(before, post)),
    post => shift_ends(shifts_at(after, post)),
    it => it.vacated(who, name),
  )
  flat_map_after_map(
    things,
    thing => passes_along(custody.route(before, thing)),
    thing => passes_along(custody.route(after, thing)),
    it => it.vacated(who, name),
  )
  prove every post in posts { lacks_name(shift_ends(shifts_at(before, post)), name) } by {
    ends_are_planned(before, post)
  }

  prove every thing in things { lacks_name(passes_along(custody.route(before, thing)), name) }
  prove lacks_name(ends + passes, name)
  filter_after_map(ends + passes, it => it.vacated(who, name), is_attended, is_attended)
}

// The same ones get a line.
pub proof fn dropout_keeps_lines(before: Plan, after: Plan, who: VolunteerId, name: Text) {
  require drops_out(before, after, who, name)
  claim worth_a_line(called_for(after))
    == worth_a_line(called_for(before)).map(it => it.vacated(who, name))

  dropout_keeps_handovers(before, after, who, name)
  vacating_keeps_lines(called_for(before), called_for(after), who, name)
}

proof fn vacating_keeps_lines(before: [Handover], after: [Handover], who: VolunteerId, name: Text) {
  require lacks_name(before, name) and after == before.map(it => it.vacated(who, name))
  claim worth_a_line(after) == worth_a_line(before).map(it => it.vacated(who, name))

  filter_after_map(
    before,
    it => it.vacated(who, name),
    it => not goes_without_saying(before, it),
    it => not goes_without_saying(after, it),
  )
}

spec fn lacks_name(handovers: [Handover], name: Text) -> Bool {
  every it in handovers { it.from != :unfilled(name) and it.to != :unfilled(name) }
}

proof fn dropout_keeps_ends(before: Plan, after: Plan, who: VolunteerId, name: Text, post: PostId) {
  spec shifts = shifts_at(before, post)

  require drops_out(before, after, who, name)

  claim shift_ends(shifts_at(after, post)) == shift_ends(shifts).map(it => it.vacated(who, name))

  prove after.shifts.values()
    == before.shifts.values().map(it => it.moved(:filled(who), :unfilled(name)))
  filter_after_map(
    before.shifts.values(),
    it => it.moved(:filled(who), :unfilled(name)),
    it => it.post == post,
    it => it.post == post,
  )
  prove every i in 0..shifts.size {
    due_relief(shifts_at(after, post), i)
      == due_relief(shifts, i).map(it => it.moved(:filled(who), :unfilled(name)))
  } by {
    dropout_keeps_reliefs(shifts, shifts_at(after, post), who, name, i)
  }
}

proof fn dropout_keeps_passes(
  before: Plan,
  after: Plan,
  who: VolunteerId,
  name: Text,
  thing: ThingId,
) {
  require drops_out(before, after, who, name)
  claim passes_along(custody.route(after, thing))
    == passes_along(custody.route(before, thing)).map(it => it.vacated(who, name))

  custody.moving_duties_keeps_route(before, after, :filled(who), :unfilled(name), thing)
}

// A dropout changes no relief at a post, except that those they were to give become unfilled.
pub proof fn dropout_keeps_reliefs(
  before: [Shift],
  after: [Shift],
  who: VolunteerId,
  name: Text,
  index: Size,
) {
  require name != "" and every shift in before { shift.cover != :unfilled(name) }
  require after == before.map(shift => shift.moved(:filled(who), :unfilled(name)))
    and index < before.size
  claim relief(after, index)
    == relief(before, index).map(cover => cover.moved(:filled(who), :unfilled(name)))
  claim due_relief(after, index)
    == due_relief(before, index).map(cover => cover.moved(:filled(who), :unfilled(name)))

  // The same shifts run on into each other.
  prove every i in 0..before.size {
    every j in 0..before.size {
      continues(after[i], after[j]) == continues(before[i], before[j])
    }
  }

  prove every i in 0..before.size { stays_on(after, after[i]) == stays_on(before, before[i]) }
  prove every i in 0..before.size {
    after.any(it => continues(after[i], it)) == before.any(it => continues(before[i], it))
  }

  // So this one has the same turn among those who leave, and the same arrivals to choose from.
  leaving = before[index]
  prove after[..index].count(it => it.end == leaving.end and not stays_on(after, it))
    == before[..index].count(it => it.end == leaving.end and not stays_on(before, it))
  filter_after_map(
    before,
    shift => shift.moved(:filled(who), :unfilled(name)),
    next => follows(next, leaving) and not before.any(it => continues(next, it)),
    next => follows(next, leaving) and not after.any(it => continues(next, it)),
  )
  filter_after_map(
    before.filter(next => follows(next, leaving) and not before.any(it => continues(next, it))),
    shift => shift.moved(:filled(who), :unfilled(name)),
    next => next.start == leaving.end,
    next => next.start == leaving.end,
  )
  prove arrivals(after, leaving)
    == arrivals(before, leaving).map(it => it.moved(:filled(who), :unfilled(name)))
  prove arrivals(after, after[index]) == arrivals(after, leaving)
}
