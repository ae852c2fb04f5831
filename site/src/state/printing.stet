// What goes to the printer. The last print of each slip is remembered, because an edit between
// printing and marking would otherwise record a slip that isn't on the paper.
import json { Json }
import storage
import widgets/dialog
import ../plan { VolunteerId }
import ../wording { Line }
import ./desk
import ./issuing
import ./showing

pub data Printed is Json {
  wordings: Map<VolunteerId, List<Line>> = Map(),
  revisions: Map<VolunteerId, Int> = Map(),
}

live saved = storage.slot("printed", Printed {})

pub live printed = @saved.value

// The slips that are on show, so that the browser's own Print command does the same as the button.
pub live on_paper: List<VolunteerId> = match (showing.tab, showing.tray, showing.volunteer) {
  (:issue, :all_slips, _) => desk.roll
  (:issue, _, _) => issuing.stack
  (_, _, some(who)) => [who]
  else => []
}

task notice_prints {
  loop {
    await Window.wait_for(["beforeprint"])
    remember_print()
  }
}

pub fn print() {
  remember_print()
  Window.print()
}

fn remember_print() {
  var next = copy @printed
  for who in @on_paper {
    next.wordings[who] = issuing.wordings[who]
    next.revisions[who] = issuing.slip_of(who).revision
  }

  @saved.set(next)
}

pub fn load(other: Printed) { @saved.set(other) }

fn is_printed(who: VolunteerId) -> Bool {
  @printed.wordings.get(who) == issuing.wordings[who]
    and @printed.revisions.get(who) == issuing.slip_of(who).revision
}

pub action check_and_issue(people: List<VolunteerId>) {
  skip if running

  // Until something has been printed, there's no paper to compare with.
  stale = if @printed.wordings.is_empty() { 0 } else { people.count(who => not is_printed(who)) }

  is_sure = stale == 0
    or await dialog.confirm(
      "{stale.with_noun("slip is", "slips are")} new or changed since you last printed",
      detail: "Print again first, or the record won't match the paper that people hold.",
      accept: "Mark anyway",
      is_destructive: true,
    )

  if is_sure { issuing.mark_issued(people) }
}
