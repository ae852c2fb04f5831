// What a dropout, a tie or issuing a slip does to the numbers, which is nothing.
part of numbering

// Numbers go only by this list and the record. `Plan.remove_volunteer` and `Plan.bring_back` claim
// `keeps_people_and_duties`.
pub proof fn dropouts_and_ties_keep_the_order(before: Plan, after: Plan) {
  require keeps_people_and_duties(before, after) or differ_only_in_ties(before, after)
  require before.names_as_added() returns _ and after.names_as_added() returns _

  claim after.names_as_added() == before.names_as_added()

  same_members_sorted(
    before.names_as_added(),
    after.names_as_added(),
    (a, b) => Int(a.0) < Int(b.0),
  )
}

// `Register.issue` claims what this requires of the record after it, and `put_on` of the lines.
pub proof fn issuing_changes_no_number(
  before: Register,
  after: Register,
  by_name: [VolunteerId],
  who: VolunteerId,
) {
  require assign(before, by_name) returns _ and assign(after, by_name) returns _
  require has_no_number_twice(before) and by_name.has(who)
  require issued_number(after, who) == assign(before, by_name).get(who)
  require every other: VolunteerId {
    other == who or after.copies.get(other) == before.copies.get(other)
  }

  claim has_no_number_twice(after)
  claim every id in by_name {
    assign(after, by_name).get(id) == assign(before, by_name).get(id)
  }

  (were, are) = (assign(before, by_name), assign(after, by_name))
  prove every id: VolunteerId {
    id == who or issued_number(after, id) == issued_number(before, id)
  }

  prove has_issued_numbers(before, were)

  agree_up_to(before, after, by_name, were, are, by_name.size)
}

spec fn has_no_number_twice(record: Register) -> Bool {
  every one: VolunteerId {
    every other: VolunteerId {
      one == other
        or issued_number(record, one) is none
        or issued_number(record, one) != issued_number(record, other)
    }
  }
}

spec fn has_issued_numbers(record: Register, numbers: Numbers) -> Bool {
  every id: VolunteerId {
    issued_number(record, id) is none or numbers.get(id) == issued_number(record, id)
  }
}

// If someone had a lower number in either, it would be another's in the other, and so in both.
proof fn agree_up_to(
  before: Register,
  after: Register,
  by_name: [VolunteerId],
  were: Numbers,
  are: Numbers,
  end: Int,
) {
  require 0 <= end <= by_name.size and are_distinct(were) and are_distinct(are)
  require every id: VolunteerId {
    issued_number(before, id) is none or issued_number(after, id) is not none
  }

  require every id: VolunteerId {
    issued_number(after, id) is none or are.get(id) == were.get(id)
  }

  require every i, id in by_name {
    issued_number(after, id) is not none
      or (is_next(before, by_name, were, i) and is_next(after, by_name, are, i))
  }

  claim every id in by_name[..end] { are.get(id) == were.get(id) }

  if end == 0 { return }
  agree_up_to(before, after, by_name, were, are, end - 1)
}
