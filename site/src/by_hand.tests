// A slow model of ties: a coordinator who has none in her plan, keeps a note of what goes with each
// shift, and retypes those handovers herself.
import json
import ./checks
import ./custody
import ./plan { Plan, Shift, ShiftId, Stop, StopId, Tie, Way }
import ./sketches { Hour, Pass, Person, Place, Turn, plan_of }
import ./wording

// Which of the plan's shifts or stops a step is about.
type Nth = Int where 0 <= it <= 3

type Step =
  | tie(stop: Nth, shift: Nth, Way)
  | untie(Nth)
  | give_shift(Nth, Person)
  | retime_shift(Nth, Hour, is_start: Bool)
  | remove_shift(Nth)
  | remove_post(Place)
  | give_stop(Nth, Person?)
  | retime_stop(Nth, Hour)
  | move_stop(Nth, Place)
  | remove_stop(Nth)
  | drop_out(Person)
  | stand_in(Nth, Person)
  | bring_back(Person)

data Model { plan: Plan, notes: Map<StopId, Tie> = Map() }

fn Model.retype(edit self) {
  for id, note in @notes {
    shift = @plan.shifts[note.shift]
    var stop = copy @plan.stops[id]
    if note.way == :as_it_starts { stop.time = shift.start }
    if note.way == :as_it_ends { stop.time = shift.end }
    if note.way != :holder_only { stop.post = shift.post }
    if note.way != :as_it_ends { stop.holder = shift.cover }
    @plan.set_stop(id, stop)
  }
}

// Brings the notes, and the handovers that they name, up to date after an edit.
fn Model.catch_up(edit self, before: Plan) {
  for id, note in copy @notes {
    stop = @plan.stops.get(id) else {
      @notes.swap_remove(id)
      continue
    }

    was = before.stops[id]
    if not @plan.shifts.has(note.shift) {
      @notes.swap_remove(id)
      if note.way != :as_it_ends { @plan.set_stop(id, Stop { ..stop, holder: :unfilled("") }) }
    } else if @plan.shifts == before.shifts {
      if (stop.time, stop.post) != (was.time, was.post) {
        if note.way == :as_it_starts { @notes[id].way = :holder_only }
        if note.way == :as_it_ends { @notes.swap_remove(id) }
      }

      if stop.holder != was.holder and note.way != :as_it_ends { @notes.swap_remove(id) }
    }
  }

  @retype()
}

fn Model.follow(edit self, step: Step) {
  before = copy @plan
  match step {
    :tie(stop, shift, way) => @notes[nth_stop(before, stop) else return] = Tie {
      shift: nth_shift(before, shift) else return,
      way,
    }
    :untie(stop) => @notes.swap_remove(nth_stop(before, stop) else return)
    else => make(edit @plan, step)
  }

  @catch_up(before)
}

fn nth_shift(plan: Plan, n: Nth) -> ShiftId? { plan.shifts.keys().get(n) }

fn nth_stop(plan: Plan, n: Nth) -> StopId? { plan.stops.keys().get(n) }

// Does nothing if the step is about something that isn't there.
fn make(edit plan: Plan, step: Step) {
  match step {
    :tie(stop, shift, way) => plan.tie(nth_stop(plan, stop) else return, Tie {
      shift: nth_shift(plan, shift) else return,
      way,
    })
    :untie(n) => plan.untie(nth_stop(plan, n) else return)
    :give_shift(n, person) => {
      id = nth_shift(plan, n) else return
      plan.set_shift(id, Shift { ..plan.shifts[id], cover: person.cover })
    }
    :retime_shift(n, hour, is_start) => {
      id = nth_shift(plan, n) else return
      shift = plan.shifts[id]
      retimed = if is_start { shift.starting_at(hour * 60) } else { shift.ending_at(hour * 60) }
      plan.set_shift(id, retimed else return)
    }
    :remove_shift(n) => plan.remove_shift(nth_shift(plan, n) else return)
    :remove_post(place) => _ = plan.remove_post(place.post)
    :give_stop(n, person) => {
      id = nth_stop(plan, n) else return
      plan.set_stop(id, Stop { ..plan.stops[id], holder: person?.cover })
    }
    :retime_stop(n, hour) => {
      id = nth_stop(plan, n) else return
      plan.set_stop(id, Stop { ..plan.stops[id], time: hour * 60 })
    }
    :move_stop(n, place) => {
      id = nth_stop(plan, n) else return
      plan.set_stop(id, Stop { ..plan.stops[id], post: place.post })
    }
    :remove_stop(n) => plan.remove_stop(nth_stop(plan, n) else return)
    :drop_out(person) => if person.cover is :filled(who) { plan.remove_volunteer(who) }
    :stand_in(n, person) =>
      plan.replace_cover(:unfilled(plan.left_by.keys().get(n) else return), person.cover)
    :bring_back(person) => if person.cover is :filled(who) { plan.bring_back(who) }
  }
}

test "a plan with ties reads just as if it were all typed by hand" (
  turns: [Turn; 3],
  passes: [(Pass, Nth, Way); 4],
  steps: List<Step>,
) {
  var plan = plan_of(turns, passes.map(it => it.0))
  var model = Model { plan }
  first_ties = List.filled_by(4, i => Step.tie(i, passes[i].1, passes[i].2))
  for step in first_ties + steps {
    make(edit plan, step)
    model.follow(step)
    expect plan.ties == model.notes and model.plan.ties.is_empty()
    expect plan.shifts == model.plan.shifts and plan.stops == model.plan.stops
  }

  expect wording.write_all(plan) == wording.write_all(model.plan)
  expect checks.vacancies(plan) == checks.vacancies(model.plan)
  for thing in plan.things.keys() {
    expect custody.route(plan, thing) == custody.route(model.plan, thing)
  }

  expect json.try_decode<Plan>(json.encode(plan)) == plan
}
