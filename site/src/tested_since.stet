// The Check screen's date, before which passes are too old to rely on.
import browser
import time
import ../../share/dates { FullDate }

pub type Since = any_time | day(FullDate) | unreadable

// A date that can't be read mustn't be taken for no date, which would let old passes count.
pub fn Since.read(text: Str) -> Since {
  if text.is_empty() { return :any_time }
  day = time.Date.parse(text) else return :unreadable
  :day(FullDate.of(day) else return :unreadable)
}

pub fn Since.date(self) -> FullDate? {
  if self is :day(day) { day } else { none }
}

// While a browser's date field holds something like 30 February, it says that it's blank, and may
// send no input event. So this asks it after each key, and sets `has_bad_entry`.
pub view SinceField(edit text: Text, edit has_bad_entry: Bool) {
  var times_cleared = 0

  fn look_at(handle: EventHandle) {
    field = browser.event_of(handle)?.target?.as<HTMLInputElement>() else return
    @has_bad_entry = field.validity.bad_input
  }

  fn clear() {
    @text = ""
    @has_bad_entry = false
    @times_cleared += 1  // Only a new field is sure to lose a bad entry.
  }

  <div class="since">
    <label>
      "Tested since"
      <input
        type="date"
        key={@times_cleared}
        value={edit @text}
        on.input={look_at(event.handle)}
        on.keyup={look_at(event.handle)}
      />
    </label>
    <button class="ghost" disabled={@text.is_empty() and not @has_bad_entry} on.click={clear()}>
      "Clear date"
    </button>
    <small class="muted">"Optional. Older passes are left out, but failures always count."</small>
  </div>
}
