// The stack of slips to print, and the record of those that were issued.
import icons { Icon }
import ../state/desk
import ../state/issuing
import ../state/printing
import ../state/showing { Tray }
import ./record { Record }
import ./slip_form { SlipForm }

pub view IssueTab() {
  <Summary/>
  <div class="segmented" role="group" aria-label="Show">
    for tray in Tray.all {
      <button aria-pressed={showing.tray == tray} on.click={showing.show_tray(tray)}>
        {tray.label}
      </button>
    }
  </div>
  if showing.tray == :record {
    <Record/>
  } else {
    people = if showing.tray == :stack { issuing.stack } else { desk.roll }
    for who in people key Int(who) { <SlipForm slip={issuing.slip_of(who)}/> }
  }
}

view Summary() {
  <section class="card stack summary">
    <h2>{headline()}</h2>
    if desk.problem_count > 0 and not issuing.stack.is_empty() {
      <p>
        "Before you print, the plan has "
        <button class="link" on.click={showing.show_tab(:checks)}>
          "{desk.problem_count.with_noun("problem", "problems")} to sort out"
        </button>
        "."
      </p>
    } else if issuing.stack.is_empty() {
      <p class="muted">"When an edit changes the words on a slip, its replacement appears here."</p>
    }
    if not issuing.withdrawn.is_empty() {
      <p class="withdrawn">
        "No longer valid: the slip of {issuing.withdrawn.values().map(it => it.name()).join(", and of ")}."
      </p>
    }
    <div class="row">
      if not printing.on_paper.is_empty() {
        <button class="primary" on.click={printing.print()}>
          <Icon name={icons.printer}/>
          "Print {printing.on_paper.size.with_noun("slip", "slips")}"
        </button>
      }
      <button
        disabled={issuing.stack.is_empty()}
        on.click={printing.check_and_issue(issuing.stack)}
      >
        <Icon name={icons.stamp}/>
        "Mark as issued"
      </button>
      if issuing.can_take_back {
        <button class="ghost end" on.click={issuing.take_back()}>"Take back the last issue"</button>
      }
    </div>
  </section>
}

fn headline() -> Text {
  changed = issuing.stack.count(who => issuing.record.copies.has(who))
  fresh = issuing.stack.size - changed
  replacements = changed.with_noun("replacement", "replacements")
  new_slips = fresh.with_noun("new slip", "new slips")
  match (changed, fresh) {
    (0, 0) => if desk.roll.is_empty() {
      "There are no slips yet"
    } else {
      "Every slip is up to date"
    }
    (0, _) => "{new_slips} to print"
    (_, 0) => "{replacements} to print"
    else => "{replacements} and {new_slips} to print"
  }
}
