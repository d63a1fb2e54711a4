// The Check screen's date, before which passes are too old to rely on.
import browser
import time
import ../../share/dates { FullDate }

pub type Since = any_time | day(FullDate) | unreadable

// A date that can't be read mustn't be taken for no date, which would let old passes count.
fn Since.read(text: Str) -> Since {
  if text.is_empty() { return :any_time }
  day = time.Date.parse(text) else return :unreadable
  :day(FullDate.of(day) else return :unreadable)
}

pub fn Since.date(self) -> FullDate? {
  if self is :day(day) { day } else { none }
}

// Works out what the date's field means. Its `text` isn't enough, since a browser's field says that
// it's blank while it holds something like 30 February.
pub helper date_entry(text: Str) {
  var has_bad_entry = false

  pub live since = if text.is_empty() and @has_bad_entry {
    Since.unreadable
  } else {
    Since.read(text)
  }

  pub fn look_at(handle: EventHandle) {
    field = browser.event_of(handle)?.target?.as<HTMLInputElement>() else return
    @has_bad_entry = field.validity.bad_input
  }

  pub fn forget() { @has_bad_entry = false }
}

// A bad entry may send no input event, so this looks after each key too.
pub view SinceField(edit text: Text, entry: date_entry) {
  var times_cleared = 0

  fn clear() {
    @text = ""
    entry.forget()
    @times_cleared += 1  // Only a new field is sure to lose a bad entry.
  }

  <div class="since">
    <label>
      "Tested since"
      <input
        type="date"
        key={@times_cleared}
        value={edit @text}
        on.input={entry.look_at(event.handle)}
        on.keyup={entry.look_at(event.handle)}
      />
    </label>
    <button class="ghost" disabled={entry.since is :any_time} on.click={clear()}>
      "Clear date"
    </button>
    <small class="muted">"Optional. Older passes are left out, but failures always count."</small>
  </div>
}
