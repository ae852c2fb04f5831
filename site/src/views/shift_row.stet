import icons { Icon }
import ../plan { Shift, ShiftId }
import ../state/desk
import ../state/edits
import ../state/showing
import ./controls { RemoveButton, SlipButton, TimeField }
import ./picker { CoverPicker }

// `name` tells the row from the others for a screen reader, as in "Car Park shift 2".
pub view ShiftRow(id: ShiftId, shift: Shift, name: Str) {
  live tied = Set.of(desk.plan.stops_tied_to(id).map(stop => desk.plan.stops[stop].thing))
  live things =
    desk.plan.things.keys().filter(it => @tied.has(it)).map(it => desk.plan.thing_name(it))

  <div class="duty" class.on-show={showing.is_on_show(shift.cover)}>
    <span class="times">
      <TimeField
        id="time-{Int(id)}"
        aria-label="Start of {name}"
        time={shift.start}
        on.set={edits.set_start(id, value)}
      />
      "–"
      <TimeField aria-label="End of {name}" time={shift.end} on.set={edits.set_end(id, value)}/>
    </span>
    <span><CoverPicker duty={:shift(id)} cover={shift.cover} what={name}/></span>
    <span class="track" aria-hidden="true">
      <span
        class="bar"
        class.gap={shift.cover is :unfilled(_)}
        style.left="{desk.scale.percent(shift.start)}%"
        style.right="{100.0 - desk.scale.percent(shift.end)}%"
      ></span>
    </span>
    <SlipButton cover={shift.cover} duty_name={name}/>
    <RemoveButton label="Remove {name}" on.click={edits.remove_shift(id)}/>
    if not @things.is_empty() {
      <span class="duty-note tied-things">
        <Icon name={icons.link}/>
        "Goes with {@things.join(", ")}"
      </span>
    }
  </div>
}
