// A plan that's small enough to work out by hand, which the other tests share.
//
//     Gate   Ann 08:00–10:00, then Ben 10:00–12:00
//     Hall   Cat 08:00–13:00
//     Key    Ann 07:30 at the Hall, Ben 10:00 at the Gate, Cat 12:30 at the Hall, put away at 13:00
//
// Dev is in reserve.
import ./plan {
  Heading, Plan, Post, PostId, Shift, ShiftId, Stop, StopId, Thing, ThingId, Volunteer, VolunteerId,
}

pub const ann = VolunteerId(1)
pub const ben = VolunteerId(2)
pub const cat = VolunteerId(3)
pub const dev = VolunteerId(4)
pub const gate = PostId(5)
pub const hall = PostId(6)
pub const bens_shift = ShiftId(8)
pub const gate_key = ThingId(10)
pub const bens_stop = StopId(12)

pub fn plan_without_duties() -> Plan {
  var plan = Plan()
  plan.set_heading(Heading { title: "Fete", date: "1 May" })
  for name in ["Ann", "Ben", "Cat", "Dev"] { plan.add_volunteer(Volunteer { name }) }
  plan.add_post(Post { name: "Gate", spot: "By the oak.", instructions: "Keep it shut." })
  plan.add_post(Post { name: "Hall" })
  plan
}

pub fn small_plan() -> Plan {
  var plan = plan_without_duties()
  plan.add_shift(Shift { post: gate, start: 480, end: 600, cover: :filled(ann) })
  plan.add_shift(Shift { post: gate, start: 600, end: 720, cover: :filled(ben) })
  plan.add_shift(Shift { post: hall, start: 480, end: 780, cover: :filled(cat) })
  plan.add_thing(Thing { name: "Key" })
  plan.add_stop(Stop { thing: gate_key, time: 450, post: hall, holder: :filled(ann) })
  plan.add_stop(Stop { thing: gate_key, time: 600, post: gate, holder: :filled(ben) })
  plan.add_stop(Stop { thing: gate_key, time: 750, post: hall, holder: :filled(cat) })
  plan.add_stop(Stop { thing: gate_key, time: 780, post: hall, holder: none })
  plan
}

// Ann is at the Gate 08:00–12:00 and has the bag throughout, but it stops at the Hall at 10:00.
pub fn plan_with_kept_bag() -> Plan {
  var plan = plan_without_duties()
  plan.set_post(hall, Post { name: "Hall", spot: "Up the steps." })
  plan.add_shift(Shift { post: gate, start: 480, end: 720, cover: :filled(ann) })
  thing = plan.add_thing(Thing { name: "Bag" })
  plan.add_stop(Stop { thing, time: 480, post: gate, holder: :filled(ann) })
  plan.add_stop(Stop { thing, time: 600, post: hall, holder: :filled(ann) })
  plan.add_stop(Stop { thing, time: 720, post: gate, holder: none })
  plan
}
