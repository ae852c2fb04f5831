// Generated plans. They have few people, places and hours, so that duties often coincide.
import ./fete { ann, ben, cat, dev, gate, hall, plan_without_duties }
import ./plan { Cover, Plan, PostId, Shift, Stop, Thing, Tie, Way }

pub table Person | cover: Cover {
  ann            | :filled(ann)
  ben            | :filled(ben)
  cat            | :filled(cat)
  dev            | :filled(dev)
  nobody         | :unfilled("")
}

pub table Place | post: PostId {
  gate          | gate
  hall          | hall
}

// Two things may have the same name.
pub table Item | title: Str {
  key          | "Key"
  radio        | "Radio"
  spare_radio  | "Radio"
}

pub type Hour = Int where 8 <= it <= 10
pub type Length = Int where 1 <= it <= 2
pub data Turn { person: Person, place: Place, hour: Hour, length: Length }
pub data Pass { item: Item, to: Person?, place: Place, hour: Hour }

pub fn plan_of(turns: [Turn], passes: [Pass]) -> Plan {
  var plan = plan_without_duties()
  for turn in turns {
    (start, end) = (turn.hour * 60, (turn.hour + turn.length) * 60)
    plan.add_shift(Shift { post: turn.place.post, start, end, cover: turn.person.cover })
  }

  things = Item.all.map(item => plan.add_thing(Thing { name: item.title }))
  for pass in passes {
    plan.add_stop(Stop {
      thing: things[Int(pass.item)],
      time: pass.hour * 60,
      post: pass.place.post,
      holder: pass.to?.cover,
    })
  }

  plan
}

// Ties a pass to the first, second or third turn, if there is one.
pub data Knot { turn: Int, way: Way } where 0 <= turn <= 2

pub fn tied_plan_of(turns: [Turn], passes: [(Pass, Knot?)]) -> Plan {
  var plan = plan_of(turns, passes.map(it => it.0))
  for i, stop in plan.stops.keys() {
    knot = passes[i].1 else continue
    plan.tie(stop, Tie { shift: plan.shifts.keys().get(knot.turn) else continue, way: knot.way })
  }

  plan
}
