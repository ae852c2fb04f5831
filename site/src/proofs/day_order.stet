// Why the day reads in order. Someone gets a thing and parts with it by turns, so the ranks of its
// lines never fall, and a stable sort then leaves them in the order of its route.
part of wording

spec fn alternate(who: VolunteerId, meetings: [Handover]) -> Bool {
  every i, meeting in meetings {
    meeting.subject == :post or (meeting.from == :filled(who)) == was_got(who, meetings, i)
  }
}

proof fn meetings_alternate(all: [Handover], who: VolunteerId) {
  spec meetings = meetings_of(all, who)

  require handovers.is_in_route_order(all)

  claim handovers.has_things_together(meetings) and alternate(who, meetings)
  claim if all.last() is some(last) and last.subject != :post {
    (handovers.holder_after(meetings, last.subject) == :filled(who)) == (last.to == :filled(who))
  }

  handovers.filter_keeps_things_together(
    all,
    it => it.from == :filled(who) or it.to == :filled(who),
  )
  if all.last() is some(last) {
    earlier = all[..all.size - 1]
    meetings_alternate(earlier, who)
    met = meetings_of(earlier, who)
    prove last.subject == :post
      or (last.from == :filled(who)) == (handovers.holder_after(met, last.subject) == :filled(who))
  }
}

proof fn meetings_have_none_to_spare(all: [Handover], who: VolunteerId) {
  require handovers.has_none_to_spare(all)
  claim handovers.has_none_to_spare(meetings_of(all, who))
}

// `lines` starts with a line for each meeting. A thing's lines get it and give it by turns, and
// keep it only in the minutes between. Their times sort as the meetings' do.
spec fn gets_then_gives(lines: [Line], meetings: [Handover]) -> Bool {
  meetings.size <= lines.size and every i, meeting in meetings {
    if meeting.subject == :post {
      lines[i].kind is not :give | :keep
    } else if i == 0 or meetings[i - 1].subject != meeting.subject {
      lines[i].kind == :get
    } else {
      (if lines[i - 1].kind == :give {
        lines[i].kind == :get
      } else {
        lines[i].kind is :give | :keep
      })
        and if meetings[i - 1].time == meeting.time {
          lines[i - 1].time == lines[i].time
            and (lines[i - 1].kind == :keep) == (lines[i].kind == :keep)
        } else {
          lines[i - 1].time < lines[i].time
        }
    }
  }
}

proof fn lines_alternate(plan: Plan, who: VolunteerId, lines: [Line], meetings: [Handover]) {
  require handovers.has_things_together(meetings) and alternate(who, meetings)
  require meetings.size <= lines.size and handovers.has_none_to_spare(meetings)
  require every i, meeting in meetings { tells(plan, who, lines[i], meeting) }

  claim gets_then_gives(lines, meetings)

  // A line has its time only as text, which sorts as the time does.
  prove every i in 1..meetings.size {
    (lines[i - 1].time < lines[i].time) == (meetings[i - 1].time < meetings[i].time)
  } by {
    clock.texts_sort_as_times(meetings[i - 1].time, meetings[i].time)
  }
}

// This covers the first `done` meetings.
spec fn ranks_follow_routes(lines: [Line], meetings: [Handover], ranks: [Rank], done: Int) -> Bool {
  meetings.size <= lines.size
    and ranks.size == lines.size
    and (every i, line in lines { ranks[i].0 == line.time })
    and every i in 1..min(done, meetings.size) {
      if pass_one_thing(meetings[i - 1], meetings[i]) {
        if is_passed_straight_on(lines, meetings, i) {
          ranks[i - 1] == ranks[i]
        } else {
          ranks[i - 1] <= ranks[i]
        }
      }
    }
}

spec fn is_passed_straight_on(lines: [Line], meetings: [Handover], i: Int) -> Bool {
  0 < i < meetings.size <= lines.size
    and lines[i].kind == :give
    and meetings[i - 1].time == meetings[i].time
}

spec fn is_shuffle(order: [Int], size: Int) -> Bool {
  order.size == size
    and (every i in order { 0 <= i < size })
    and (every i in 0..size { order.has(i) })
    and every q in 0..size {
      every p in 0..q { order[p] != order[q] }
    }
}

spec fn is_sorted_by(order: [Int], ranks: [Rank]) -> Bool {
  (every i in order { 0 <= i < ranks.size }) and every q in 0..order.size {
    every p in 0..q {
      ranks[order[p]] <= ranks[order[q]]
        and (order[p] < order[q] or ranks[order[p]] < ranks[order[q]])
    }
  }
}

spec fn row_of(order: [Int], i: Int) -> Int { order.find(i) else 0 }

spec fn is_day_order(lines: [Line], meetings: [Handover], order: [Int]) -> Bool {
  opaque
  is_shuffle(order, lines.size)
    and (every q in 0..order.size {
      every p in 0..q { lines[order[p]].time <= lines[order[q]].time }
    })
    and every i in 1..meetings.size {
      if pass_one_thing(meetings[i - 1], meetings[i]) {
        row_of(order, i - 1) < row_of(order, i)
          and (not is_passed_straight_on(lines, meetings, i)
            or row_of(order, i) == row_of(order, i - 1) + 1)
      }
    }
}

proof fn ranks_give_day_order(lines: [Line], meetings: [Handover], ranks: [Rank], order: [Int]) {
  require ranks_follow_routes(lines, meetings, ranks, meetings.size)
  require is_shuffle(order, lines.size) and is_sorted_by(order, ranks)
  claim is_day_order(lines, meetings, order)

  prove every i in 1..meetings.size {
    if ranks[i - 1] <= ranks[i] {
      row_of(order, i - 1) < row_of(order, i)
        and (ranks[i - 1] != ranks[i] or row_of(order, i) == row_of(order, i - 1) + 1)
    }
  } by {
    neighbors_keep_order(ranks, order, i)
  }
}

proof fn neighbors_keep_order(ranks: [Rank], order: [Int], i: Int) {
  require is_shuffle(order, ranks.size) and is_sorted_by(order, ranks)
  require 0 < i < ranks.size and ranks[i - 1] <= ranks[i]
  claim row_of(order, i - 1) < row_of(order, i)
  claim ranks[i - 1] != ranks[i] or row_of(order, i) == row_of(order, i - 1) + 1

  (p, q) = (row_of(order, i - 1), row_of(order, i))
  prove order.has(i - 1) and order.has(i)
  prove order[p] == i - 1 and order[q] == i
  prove ranks[i - 1] <= ranks[order[p + 1]] <= ranks[i]
}

proof fn order_follows_routes(
  plan: Plan,
  who: VolunteerId,
  lines: [Line],
  meetings: [Handover],
  order: [Int],
) {
  require meetings.size <= lines.size and is_day_order(lines, meetings, order)
  require handovers.has_things_together(meetings) and alternate(who, meetings)
  require every i, meeting in meetings { tells(plan, who, lines[i], meeting) }

  spec day = order.map(i => lines[i])
  claim includes(day, lines) and includes(lines, day) and day.size == lines.size
  claim every j in 0..day.size {
    every i in 0..j { day[i].time <= day[j].time }
  }

  claim follows_routes(
    plan,
    who,
    meetings,
    day,
    range_list(0, meetings.size).map(i => row_of(order, i)),
  )

  prove every i in 0..lines.size {
    0 <= row_of(order, i) < order.size
      and order[row_of(order, i)] == i
      and day[row_of(order, i)] == lines[i]
  }

  // Each of a thing's lines is above the next, and so above all the later ones.
  prove every i in 0..meetings.size {
    every k in 0..i {
      if pass_one_thing(meetings[k], meetings[i]) { row_of(order, k) < row_of(order, i) }
    }
  }
}

// Only the first of a thing's lines can be the first of the day.
spec fn can_open(meetings: [Handover], i: Int) -> Bool {
  not (0 < i < meetings.size and pass_one_thing(meetings[i - 1], meetings[i]))
}

// The start of such a line's rank, which has its time and place but nobody's name.
type Opening = (Text, Int, Text, Text, Text)

spec fn opening(lines: [Line], meetings: [Handover], i: Int) -> Opening {
  require 0 <= i < lines.size

  last = if is_passed_straight_on(lines, meetings, i + 1) { lines[i + 1] } else { lines[i] }
  (lines[i].time, Int(last.kind), last.label, last.text, lines[i].label)
}

spec fn starts_with(rank: Rank, start: Opening) -> Bool {
  rank.2.size >= 3 and (rank.0, rank.1, rank.2[0], rank.2[1], rank.2[2]) == start
}

// This covers the first `done` meetings.
spec fn ranks_have_openings(lines: [Line], meetings: [Handover], ranks: [Rank], done: Int) -> Bool {
  ranks.size == lines.size and every i, line in lines {
    not can_open(meetings, i)
      or if i + 1 < done {
        starts_with(ranks[i], opening(lines, meetings, i))
      } else {
        starts_with(ranks[i], (line.time, Int(line.kind), line.label, line.text, line.label))
      }
  }
}

spec fn has_least_opening(lines: [Line], meetings: [Handover], first: Int) -> Bool {
  0 <= first < lines.size and can_open(meetings, first) and every i in 0..lines.size {
    not can_open(meetings, i) or opening(lines, meetings, first) <= opening(lines, meetings, i)
  }
}

proof fn least_rank_opens(lines: [Line], meetings: [Handover], ranks: [Rank], order: [Int]) {
  require is_day_order(lines, meetings, order) and is_sorted_by(order, ranks)
  require ranks_have_openings(lines, meetings, ranks, meetings.size)
  claim order.size == 0 or has_least_opening(lines, meetings, order[0])

  if order.first() is some(first) {
    // No line of its thing is above the top one, and it has the least rank of all.
    prove row_of(order, first) == 0 and can_open(meetings, first)
    prove every i in 0..lines.size { order.has(i) and ranks[first] <= ranks[i] }
  }
}
