// The names that the page and the slips show for what's in a plan.
part of plan

pub fn Plan.name_of(self, id: VolunteerId) -> Text {
  // A slip always has a name on it, and a dropout's duties never look as if nobody had them.
  claim result != ""

  volunteer_name(@volunteers.get(id))
}

fn volunteer_name(volunteer: Volunteer?) -> Text {
  name_or(volunteer?.name else "", "Unnamed volunteer")
}

// The volunteers and the dropouts, with their names, in the order that they were added.
pub fn Plan.names_as_added(self) -> List<(VolunteerId, Text)> {
  claim every id, _ in @volunteers { result.has((id, @name_of(id))) }
  claim every id: VolunteerId {
    @details_of(id) is none or result.has((id, volunteer_name(@details_of(id))))
  }

  claim every it in result {
    @details_of(it.0) is not none and it.1 == volunteer_name(@details_of(it.0))
  }

  claim every i in 1..result.size { Int(result[i - 1].0) < Int(result[i].0) }

  ids = (@volunteers.keys() + @dropouts.keys()).sorted_by(id => Int(id))
  ids.map(id => (id, volunteer_name(@details_of(id))))
}

// Unfilled duties under one name count as one person's, so a second Ann's go under "Ann (2)".
pub fn Plan.dropout_name(self, who: VolunteerId) -> Text {
  claim result.starts_with(@name_of(who)) and is_first_of_name(self, result)
  claim if is_first_of_name(self, @name_of(who)) { result == @name_of(who) }

  name = @name_of(who)
  var numbered = copy name, number = 1
  while @has_duties(:unfilled(numbered)) {
    invariant numbered.starts_with(name) and (numbered == name or not is_first_of_name(self, name))

    number += 1
    numbered = "{name} ({number})"
  }

  numbered
}

fn Plan.has_duties(self, cover: Cover) -> Bool {
  @shifts.any((_, shift) => shift.cover == cover) or @stops.any((_, stop) => stop.holder == cover)
}

pub fn Plan.post_name(self, id: PostId) -> Text {
  name_or(@posts.get(id)?.name else "", "Unnamed post")
}

// A post's shifts are numbered as they're written, as in "Car Park shift 2".
pub fn Plan.shift_names(self) -> Map<ShiftId, Text> {
  var names = Map<ShiftId, Text>(), counts = Map<PostId, Int>()
  for id, shift in @shifts {
    counts.get_or_insert(shift.post, 0) += 1
    names[id] = "{@post_name(shift.post)} shift {counts[shift.post]}"
  }

  names
}

pub fn Plan.thing_name(self, id: ThingId) -> Text {
  name_or(@things.get(id)?.name else "", "Unnamed thing")
}

fn name_or(name: Str, stand_in: Str) -> Text {
  tidied = tidy(name)
  if tidied.is_blank() { stand_in } else { tidied }
}
