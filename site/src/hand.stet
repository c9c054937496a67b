// Which hand the form is laid out for. The choice outlasts a reload, and a new survey.
import storage

live slot = storage.slot("left-handed", false)

pub live is_left = @slot.value

pub fn switch() { @slot.set(not @is_left) }
