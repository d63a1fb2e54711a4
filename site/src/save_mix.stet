// The button that names a mix and saves it for the crew.
import icons { Icon }
import router
import widgets/dialog
import ../../src/mixes
import ./layout { DialogButtons, Field }
import ./sketch { Sketch }

pub view SaveMixButton(label: Str, sketch: Sketch, ...button) {
  var is_naming = false

  <button type="button" disabled={sketch.whole() is none} on.click={@is_naming = true} ...>
    <Icon name={icons.bookmark}/>{label}
  </button>
  if @is_naming and sketch.whole() is some(mix) {
    <dialog.Dialog aria-label="Save this mix" on.close={@is_naming = false}>
      <form
        on.submit={
          id = await Server.mixes.save(mix, form)
          router.push("/mixes/{id}")
        }
      >
        <h2>"Save this mix"</h2>
        <p>"The whole crew will see it, and its marks will follow new tests."</p>
        <Field
          label="Name"
          name="name"
          placeholder="Such as Well 4, top hole"
          required
          autofocus
          autocomplete="off"
        />
        <DialogButtons accept="Save" on.cancel={@is_naming = false}/>
      </form>
    </dialog.Dialog>
  }
}
