// What ties do to the slips, which is nothing.
part of wording

// `Plan.untie` and `tying.tie_all` claim what this requires of the plans.
pub proof fn ties_change_no_slip(before: Plan, after: Plan, reader: VolunteerId) {
  require differ_only_in_ties(before, after)
  require write_all(before) returns _ and write_all(after) returns _

  claim write_all(after).get(reader) == write_all(before).get(reader)
}
