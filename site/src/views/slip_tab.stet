// The preview of any one volunteer's slip.
import icons { Icon }
import ../plan { VolunteerId }
import ../state/desk
import ../state/issuing
import ../state/printing
import ../state/showing
import ./controls { DropOutButton }
import ./slip_form { SlipForm }
import ./status_badge { StatusBadge }

pub view SlipTab() {
  if showing.volunteer is some(who) {
    <Toolbar who={who}/>
    <SlipForm slip={issuing.slip_of(who)}/>
  } else {
    <p class="empty">"Add a volunteer to the plan, and their slip will appear here."</p>
  }
}

view Toolbar(who: VolunteerId) {
  status = issuing.slip_of(who).status

  <div class="row toolbar">
    <button class="icon" aria-label="Previous slip" on.click={showing.leaf_through(-1)}>
      <Icon name={icons.chevron_left}/>
    </button>
    <select
      aria-label="Slip for"
      value={Int(who)}
      on.change={showing.show_slip(VolunteerId(value))}
    >
      for id in desk.roll key Int(id) { <option value="{Int(id)}">{desk.plan.name_of(id)}</option> }
    </select>
    <button class="icon" aria-label="Next slip" on.click={showing.leaf_through(1)}>
      <Icon name={icons.chevron_right}/>
    </button>
    <StatusBadge status={status}/>
    <div class="row end toolbar">
      <button
        class="icon"
        aria-label="Print this slip"
        data-tip="Print this slip"
        on.click={printing.print()}
      >
        <Icon name={icons.printer}/>
      </button>
      <button
        class="icon"
        aria-label="Mark this slip as issued"
        data-tip="Mark this slip as issued"
        disabled={status == :current}
        on.click={printing.check_and_issue([who])}
      >
        <Icon name={icons.stamp}/>
      </button>
      <DropOutButton class="drop-out" who={who}>"Drops out"</DropOutButton>
    </div>
  </div>
}
