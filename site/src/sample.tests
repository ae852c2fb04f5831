import ./wording

expect (walk.volunteers.size, walk.posts.size, walk.shifts.size, walk.things.size)
  == (60, 13, 55, 5)

test "whoever is named on a slip has a line back, at the same time and place" {
  wordings = wording.write_all(walk)
  for who, lines in wordings {
    for line in lines.filter(it => it.partner != "" and it.partner != wording.nobody_yet) {
      partner = find_volunteer(walk, line.partner) else panic("a stranger is named")
      expect wordings[partner].any(reply => {
        (reply.time, reply.label, reply.partner) == (line.time, line.label, walk.name_of(who))
      })
    }
  }
}
