// The plan's chapter on the things that travel between people.
import icons { Icon }
import ../custody
import ../plan { PostId, Stop, StopId, Thing, ThingId }
import ../state/desk
import ../state/edits
import ../state/showing
import ./controls { AddButton, LineField, ProseField, RemoveButton, SlipButton, TimeField }
import ./picker { CoverPicker }
import ./tie_picker { TiePicker }

pub view Things() {
  if desk.plan.things.is_empty() {
    <p class="muted">"A key, a radio or a cash tin: anything that one person passes to another."</p>
  } else {
    <p class="row tie-all">
      <button class="small" on.click={edits.tie_all()}>
        <Icon name={icons.link}/>
        "Tie handovers to shifts"
      </button>
      <small class="muted">"A tied handover follows when its shift changes."</small>
    </p>
  }
  for id, thing in desk.plan.things key Int(id) { <ThingEntry id={id} thing={thing}/> }
  <AddButton on.click={edits.add_thing()}>"Add a thing"</AddButton>
}

view ThingEntry(id: ThingId, thing: Thing) {
  live name = desk.plan.thing_name(id)

  <div class="entry" role="group" aria-label={@name}>
    <div class="entry-title">
      <LineField
        id="thing-{Int(id)}"
        class="title"
        aria-label="Name of {@name}"
        placeholder="Name this thing"
        text={thing.name}
        on.write={edits.type_thing(id, Thing { ..thing, name: value })}
      />
      <RemoveButton label="Remove {@name}" on.click={edits.remove_thing(id)}/>
    </div>
    <ProseField
      caption="Instructions"
      aria-label="Instructions for {@name}"
      placeholder="What should its holder know?"
      text={thing.note}
      on.write={edits.type_thing(id, Thing { ..thing, note: value })}
    />
    for i, leg in custody.route(desk.plan, id) key Int(leg.id) {
      <StopRow id={leg.id} stop={leg.stop} name="{@name} handover {i + 1}"/>
    }
    <AddButton aria-label="Add a handover of {@name}" on.click={edits.add_stop(id)}>
      "Add a handover"
    </AddButton>
  </div>
}

view StopRow(id: StopId, stop: Stop, name: Str) {
  <div class="duty" class.on-show={showing.is_on_show(stop.holder)}>
    <TimeField
      id="time-{Int(id)}"
      aria-label="Time of {name}"
      time={stop.time}
      on.set={edits.move_stop(id, Stop { ..stop, time: value })}
    />
    <i class="muted">"at"</i>
    <select
      class="quiet"
      aria-label="Place of {name}"
      value={Int(stop.post)}
      on.change={edits.move_stop(id, Stop { ..stop, post: PostId(value) })}
    >
      for post in desk.plan.posts.keys() key Int(post) {
        <option value="{Int(post)}">{desk.plan.post_name(post)}</option>
      }
    </select>
    <i class="muted">
      if stop.holder is not none { "to" }
    </i>
    <span><CoverPicker duty={:stop(id)} cover={stop.holder} what={name}/></span>
    <SlipButton cover={stop.holder} duty_name={name}/>
    <RemoveButton label="Remove {name}" on.click={edits.remove_stop(id)}/>
    <span class="duty-note"><TiePicker stop={id} what={name}/></span>
  </div>
}
