// The plan that's being written, and what follows from it.
import locale
import ../plan { Plan, VolunteerId }
import ../sample
import ../wording

pub live plan = sample.walk
pub live wordings = wording.write_all(@plan)
pub live roll = by_name(@plan)

fn by_name(of: Plan) -> List<VolunteerId> {
  var ids = of.volunteers.keys()
  locale.sort_by(edit ids, id => of.name_of(id))
  ids
}
