import ./fete { ann, ben, bens_shift, cat, dev, gate, small_plan }
import ./plan { Plan, Post }

fn issue_all(edit register: Register, plan: Plan) {
  for who, lines in wording.write_all(plan) { register.issue(who, lines, Moment.epoch()) }
}

fn issued() -> Register {
  var register = Register()
  issue_all(edit register, small_plan())
  register
}

test "every slip is in the stack until it's issued, and issuing twice changes nothing" {
  wordings = wording.write_all(small_plan())
  expect Register().stack(wordings) == [ann, ben, cat, dev]
  var register = issued()
  expect register.stack(wordings).is_empty()
  issue_all(edit register, small_plan())
  expect register == issued()
}

test "a dropout changes the slips of those they would have met" {
  var plan = small_plan(), register = issued()
  plan.remove_volunteer(ben)
  wordings = wording.write_all(plan)
  expect register.stack(wordings) == [ann, cat]
  slip = register.slip(cat, wordings[cat])
  expect slip.revision == 2
  expect slip.lines.filter(it => it.mark != :same).map(it => "{it.mark.name} {it.line.partner}")
    == ["struck Ben", "added nobody yet (unfilled)"]

  // A second print of the replacement is the same as the first.
  issue_all(edit register, plan)
  expect register.slip(cat, wordings[cat]) == Slip { ..slip, status: :current }
}

test "an instruction changes only the slips that carry it" {
  var plan = small_plan()
  plan.set_post(gate, Post { ..plan.posts[gate], instructions: "Leave it open." })
  expect issued().stack(wording.write_all(plan)) == [ann, ben]
}

test "edits that leave the words alone need no reprint" {
  var plan = small_plan()
  shift = copy plan.shifts[bens_shift]
  plan.remove_shift(bens_shift)
  plan.add_shift(shift)
  plan.add_post(Post { name: "Tent" })
  plan.remove_volunteer(dev)
  expect issued().stack(wording.write_all(plan)).is_empty()
}
