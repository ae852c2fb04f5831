// The plan's fields, which read as the document's own text until they're pointed at.
import icons { Icon }
import ../state/desk

pub view LineField(text: Text, on.write: Text, ...input) {
  <input
    class="quiet"
    autocomplete="off"
    value={text}
    on.input={on.write(value)}
    on.focus={desk.end_typing()}
    ...
  />
}

// `caption` is written in the margin beside it.
pub view ProseField(caption: Str, text: Text, on.write: Text, ...textarea) {
  <label class="captioned">
    <span class="caption muted">{caption}</span>
    <textarea
      class="quiet"
      rows="1"
      value={text}
      on.input={on.write(value)}
      on.focus={desk.end_typing()}
      ...
    ></textarea>
  </label>
}

pub view AddButton(children: view(), ...button) {
  <button class="ghost small add" ...><Icon name={icons.plus}/>children()</button>
}

pub view RemoveButton(label: Str, ...button) {
  <button class="ghost small icon remove" aria-label={label} data-tip={label} ...>
    <Icon name={icons.x}/>
  </button>
}
