// The edits that the plan's buttons make. Each is one step for Undo.
import widgets/toasts
import ../clock { Time }
import ../diary { Candidate, Duty }
import ../plan { Cover, Plan, Post, PostId, Shift, ShiftId, Stop, Volunteer }
import ./desk

// What can be picked for a duty. Only a thing can be left where it is.
pub type Choice = volunteer(Candidate) | newcomer(name: Text) | nobody | leave_there

pub fn add_post() {
  desk.change("adding a post", it => it.add_post(Post {}))
  if desk.plan.posts.keys().last() is some(id) { Window.focus("post-{Int(id)}") }
}

pub fn remove_post(id: PostId) {
  name = desk.plan.post_name(id)
  desk.change("removing {name}", it => _ = it.remove_post(id))
  if desk.plan.posts.has(id) {
    toasts.show("Things change hands at {name}. Move those handovers first.", kind: :warning)
  }
}

// A new shift follows on from the post's last one.
pub fn add_shift(post: PostId) {
  var shift = Shift { post, start: 9 * 60, end: 11 * 60, cover: :unfilled("") }
  if desk.plan.shifts.values().last_where(it => it.post == post) is some(last) {
    shift = Shift { ..last.starting_at(last.end) else last, cover: :unfilled("") }
  }

  desk.change("adding a shift", it => it.add_shift(shift))
  if desk.plan.shifts.keys().last() is some(id) { Window.focus("time-{Int(id)}") }
}

pub fn set_start(id: ShiftId, start: Time) { retime(id, desk.plan.shifts[id].starting_at(start)) }

pub fn set_end(id: ShiftId, end: Time) { retime(id, desk.plan.shifts[id].ending_at(end)) }

fn retime(id: ShiftId, retimed: Shift?) {
  shift = retimed else return toasts.show("A shift has to end after it starts.", kind: :warning)
  desk.change("changing a shift's time", it => it.set_shift(id, shift))
}

pub fn fill(duty: Duty, choice: Choice) {
  desk.change("changing who has a duty", it => {
    cover = cover_for(edit it, choice)
    match duty {
      :shift(id) => it.set_shift(id, Shift { ..it.shifts[id], cover: cover else return })
      :stop(id) => it.set_stop(id, Stop { ..it.stops[id], holder: cover })
      :left_by(name) => it.replace_cover(:unfilled(name), cover else return)
    }
  })
}

fn cover_for(edit plan: Plan, choice: Choice) -> Cover? {
  match choice {
    :volunteer(candidate) => :filled(candidate.who)
    :newcomer(name) => :filled(plan.add_volunteer(Volunteer { name }))
    :nobody => :unfilled("")
    :leave_there => none
  }
}
