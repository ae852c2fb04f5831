// The plan's fields, which read as the document's own text until they're pointed at.
import icons { Icon }
import widgets/toasts
import ../clock { Time }
import ../plan { Cover, VolunteerId }
import ../state/desk
import ../state/edits
import ../state/showing

pub view LineField(text: Text, on.write: Text, ...input) {
  <input
    class="quiet"
    autocomplete="off"
    value={text}
    on.input={on.write(value)}
    on.focus={desk.end_typing()}
    ...
  />
}

// `caption` is written in the margin beside it.
pub view ProseField(caption: Str, text: Text, on.write: Text, ...textarea) {
  <label class="captioned">
    <span class="caption muted">{caption}</span>
    <textarea
      class="quiet"
      rows="1"
      value={text}
      on.input={on.write(value)}
      on.focus={desk.end_typing()}
      ...
    ></textarea>
  </label>
}

// A time is taken once it's finished, since "1" on the way to "13:00" is a time too.
pub view TimeField(time: Time, on.set: Time, ...input) {
  fn enter(typed: Str) {
    match clock.parse(typed) {
      some(entered) => on.set(entered)
      none => toasts.show("Write a time such as 9:30, 1415 or 2pm.", kind: :warning)
    }
  }

  <input
    class="quiet time"
    autocomplete="off"
    value={clock.text(time)}
    on.change={enter(value)}
    ...
  />
}

pub view SlipButton(cover: Cover?, duty_name: Str) {
  <span>
    if cover is some(:filled(who)) {
      <button
        class="ghost small icon muted"
        aria-label="Show the slip for {duty_name}"
        data-tip="Show their slip"
        on.click={showing.show_slip(who)}
      >
        <Icon name={icons.receipt_text}/>
      </button>
    }
  </span>
}

// The second click of a double click would land on whoever has taken the dropout's place.
pub view DropOutButton(who: VolunteerId, children: view(), ...button) {
  <button on.click={if event.click_count <= 1 { edits.drop_out(who) }} ...>
    <Icon name={icons.user_minus}/>
    children()
  </button>
}

// The second click of a double click would bring back the next dropout too.
pub view BringBackButton(who: VolunteerId, name: Str) {
  <button
    class="small"
    aria-label="Bring back {name}"
    on.click={if event.click_count <= 1 { edits.bring_back(who) }}
  >
    "Bring back"
  </button>
}

pub view AddButton(children: view(), ...button) {
  <button class="ghost small add" ...><Icon name={icons.plus}/>children()</button>
}

pub view RemoveButton(label: Str, ...button) {
  <button class="ghost small icon remove" aria-label={label} data-tip={label} ...>
    <Icon name={icons.x}/>
  </button>
}
