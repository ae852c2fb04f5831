// What goes to the printer. The last print of each slip is remembered, because an edit between
// printing and marking would otherwise record words that aren't on the paper.
import json { Json }
import storage
import widgets/dialog
import ../plan { VolunteerId }
import ../wording { Line }
import ./desk
import ./issuing
import ./showing

data Printed is Json { wordings: Map<VolunteerId, List<Line>> = Map() }

live printed = storage.slot("printed", Printed {})

// The slips that are on show, so that the browser's own Print command does the same as the button.
pub live on_paper: List<VolunteerId> = match (showing.tab, showing.tray, showing.volunteer) {
  (:issue, :everyone, _) => desk.roll
  (:issue, _, _) => issuing.stack
  (_, _, some(who)) => [who]
  else => []
}

task notice_prints {
  loop {
    await Window.wait_for(["beforeprint"])
    remember_print()
  }
}

pub fn print() {
  remember_print()
  Window.print()
}

fn remember_print() {
  var next = copy @printed.value
  for who in @on_paper { next.wordings[who] = desk.wordings[who] }

  @printed.set(next)
}

pub fn forget() { @printed.set(Printed {}) }

fn is_stale(who: VolunteerId) -> Bool {
  @printed.value.wordings.get(who) is some(lines) and desk.wordings.get(who) != lines
}

pub action check_and_issue(people: List<VolunteerId>) {
  skip if running

  stale = people.count(who => is_stale(who))
  is_sure = stale == 0
    or await dialog.confirm(
      "{stale.with_noun("slip has", "slips have")} changed since you last printed",
      detail: "Print again first, or the record won't match the paper that people hold.",
      accept: "Mark anyway",
      is_destructive: true,
    )

  if is_sure { issuing.mark_issued(people) }
}
