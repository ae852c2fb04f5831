// What the plan's and the record's places in the browser's storage have in common.
import json { Json }
import storage

// Saves a value in a slot of the `:unsent` area, whatever is there. `set` isn't enough, since a
// slot doesn't write its default over text that it can't read.
pub fn overwrite<T: Json + Copy + Owned>(slot: storage.slot<T>, storage_key: Str, value: T) {
  slot.set(value)
  if slot.is_unreadable { _ = Storage.set(:unsent, storage_key, json.encode(value)) }
}
