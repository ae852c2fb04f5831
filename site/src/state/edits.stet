// Every edit that the page makes to the plan, with its words for Undo. Each is one step, but for
// those called `type_…`, where a run of keystrokes is.
import widgets/toasts
import ../clock { Time }
import ../custody
import ../diary { Candidate, Duty }
import ../new_duties
import ../plan {
  Cover, Heading, Plan, Post, PostId, Shift, ShiftId, Stop, StopId, Thing, ThingId, Tie, Volunteer,
  VolunteerId, simply_unfilled,
}
import ../sign_ups
import ../tying
import ./desk
import ./showing

// What can be picked for a duty. Only a thing can be left where it is.
pub type Choice = volunteer(Candidate) | newcomer(name: Text) | nobody | leave_there

pub fn type_heading(heading: Heading) {
  desk.type_change("typing about the event", it => it.set_heading(heading))
}

pub fn add_post() {
  desk.change("adding a post", it => it.add_post(Post {}))
  if desk.plan.posts.keys().last() is some(id) { Window.focus("post-{Int(id)}") }
}

pub fn type_post(id: PostId, post: Post) {
  desk.type_change("typing about a post", it => it.set_post(id, post))
}

pub fn remove_post(id: PostId) {
  name = desk.plan.post_name(id)
  desk.change("removing {name}", it => _ = it.remove_post(id))
  if desk.plan.posts.has(id) {
    toasts.show("Things change hands at {name}. Move those handovers first.", kind: :warning)
  }
}

pub fn add_shift(post: PostId) {
  desk.change("adding a shift", it => new_duties.add_shift(edit it, post))
  if desk.plan.shifts.keys().last() is some(id) { Window.focus("time-{Int(id)}") }
}

pub fn set_start(id: ShiftId, start: Time) { retime(id, desk.plan.shifts[id].starting_at(start)) }

pub fn set_end(id: ShiftId, end: Time) { retime(id, desk.plan.shifts[id].ending_at(end)) }

fn retime(id: ShiftId, retimed: Shift?) {
  shift = retimed else return toasts.show("A shift has to end after it starts.", kind: :warning)
  before = copy desk.plan
  desk.change("changing a shift's time", it => it.set_shift(id, shift))
  for thing in custody.reordered(before, desk.plan) {
    toasts.show("{desk.plan.thing_name(thing)}'s handovers have changed order.", kind: :warning)
  }
}

pub fn remove_shift(id: ShiftId) { desk.change("removing a shift", it => it.remove_shift(id)) }

pub fn add_thing() {
  desk.change("adding a thing", it => it.add_thing(Thing {}))
  if desk.plan.things.keys().last() is some(id) { Window.focus("thing-{Int(id)}") }
}

pub fn type_thing(id: ThingId, thing: Thing) {
  desk.type_change("typing about a thing", it => it.set_thing(id, thing))
}

pub fn remove_thing(id: ThingId) {
  desk.change("removing {desk.plan.thing_name(id)}", it => it.remove_thing(id))
}

pub fn add_stop(thing: ThingId) {
  post = desk.plan.posts.keys().first()
    else return toasts.show("Add a post first, so that the handover has a place.", kind: :warning)

  desk.change("adding a handover", it => {
    added = new_duties.add_stop(edit it, thing, post)
    Window.focus("time-{Int(added)}")
  })
}

pub fn move_stop(id: StopId, moved: Stop) {
  desk.change("moving a handover", it => it.set_stop(id, moved))
}

pub fn remove_stop(id: StopId) { desk.change("removing a handover", it => it.remove_stop(id)) }

pub fn tie(id: StopId, chosen: Tie) { desk.change("tying a handover", it => it.tie(id, chosen)) }

pub fn untie(id: StopId) { desk.change("untying a handover", it => it.untie(id)) }

pub fn tie_all() {
  var count = 0
  desk.change("tying handovers to shifts", it => count = tying.tie_all(edit it))
  toasts.show("Tied {count.with_noun("handover", "handovers")}.")
}

// Returns the lines that couldn't be used.
pub fn sign_up(list: Str) -> Text {
  var outcome = sign_ups.Outcome {}
  desk.change("adding volunteers", it => outcome = sign_ups.add_all(edit it, list))

  var report = "Added {outcome.added.with_noun("volunteer", "volunteers")}."
  if outcome.without_phone > 0 {
    report.add(" {outcome.without_phone.with_noun("has", "have")} no phone.")
  }

  if not outcome.repeats.is_empty() {
    report.add(" Already on the list: {outcome.repeats.join(", ")}.")
  }

  toasts.show(report)
  if not outcome.unused.is_empty() {
    toasts.show("Each line left in the box needs a new name at its start.", kind: :warning)
  }

  outcome.unused.join("\n")
}

pub fn set_details(who: VolunteerId, details: Volunteer) {
  desk.change("changing {desk.plan.name_of(who)}'s details", it => it.set_volunteer(who, details))
}

pub fn drop_out(who: VolunteerId) {
  name = desk.plan.name_of(who)
  unfilled_before = desk.vacancies.size
  desk.change("removing {name}", it => it.remove_volunteer(who))
  left = desk.vacancies.size - unfilled_before
  toasts.show("{name} dropped out, leaving {left.with_noun("duty", "duties")} unfilled.")
  if left > 0 { showing.show_tab(:checks) }
}

pub fn bring_back(who: VolunteerId) {
  unfilled_before = desk.vacancies.size
  desk.change("bringing someone back", it => it.bring_back(who))
  filled = unfilled_before - desk.vacancies.size
  toasts.show("{desk.plan.name_of(who)} is back, with {filled.with_noun("duty", "duties")}.")
}

pub fn fill(duty: Duty, choice: Choice) {
  desk.change("changing who has a duty", it => {
    cover = cover_for(edit it, choice)
    match duty {
      :shift(id) => it.set_shift(id, Shift { ..it.shifts[id], cover: cover else return })
      :stop(id) => it.set_stop(id, Stop { ..it.stops[id], holder: cover })
      :left_by(name) => it.replace_cover(:unfilled(name), cover else return)
    }
  })
}

fn cover_for(edit plan: Plan, choice: Choice) -> Cover? {
  match choice {
    :volunteer(candidate) => :filled(candidate.who)
    :newcomer(name) => :filled(plan.add_volunteer(Volunteer { name }))
    :nobody => simply_unfilled
    :leave_there => none
  }
}
