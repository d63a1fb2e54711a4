// The dialogs that add to the catalog and correct it.
import editing { Draft }
import widgets/dialog
import ../../share/materials { Additive, Fluid, Purpose, Unit }
import ../../src/catalog { Label }
import ./layout { DialogButtons, Field }

pub view NewAdditiveDialog(on.close) {
  <dialog.Dialog aria-label="New additive" on.close={on.close()}>
    <form
      on.submit={
        _ = await Server.catalog.add_additive(form)
        await on.close()
      }
    >
      <h2>"New additive"</h2>
      <Field label="Name" name="name" required autofocus autocomplete="off"/>
      <label>
        "Used for"
        <select name="purpose" value="other">
          for purpose in Purpose.all { <option value={purpose}>{purpose.label}</option> }
        </select>
      </label>
      <label>
        "Unit"
        <select name="unit">
          for unit in Unit.all { <option value={unit}>{unit.label}</option> }
        </select>
      </label>
      <p class="muted">
        "Every test and mix will give its amount in this unit, so it can't be changed later."
      </p>
      <DialogButtons accept="Add" on.cancel={on.close()}/>
    </form>
  </dialog.Dialog>
}

pub view AdditiveEditor(additive: Additive, on.close) {
  var draft = Draft.of(Label { name: additive.name, purpose: additive.purpose })

  <dialog.Dialog aria-label="Correct an additive" on.close={on.close()}>
    <form
      edits={edit @draft}
      key={additive.id}
      on.submit={
        await Server.catalog.relabel_additive(additive.id, form)
        await on.close()
      }
    >
      <h2>"Correct an additive"</h2>
      <Field label="Name" value={edit @draft.name} required autofocus/>
      <label>
        "Used for"
        <select value={edit @draft.purpose}>
          for purpose in Purpose.all { <option value={purpose}>{purpose.label}</option> }
        </select>
      </label>
      <p class="muted">"Its tests stay with it. For a different product, add a new additive."</p>
      <DialogButtons accept="Save" on.cancel={on.close()}/>
    </form>
  </dialog.Dialog>
}

pub view NewFluidForm() {
  <form
    class="row"
    on.submit={
      _ = await Server.catalog.add_fluid(form)
      form.reset()
    }
  >
    <div>
      <input name="name" aria-label="New base fluid" placeholder="Name" required/>
    </div>
    <button>"Add base fluid"</button>
  </form>
}

pub view FluidEditor(fluid: Fluid, on.close) {
  var draft = Draft.of(fluid.name)

  <dialog.Dialog aria-label="Correct a base fluid" on.close={on.close()}>
    <form
      edits={edit @draft}
      key={fluid.id}
      on.submit={
        await Server.catalog.rename_fluid(fluid.id, form)
        await on.close()
      }
    >
      <h2>"Correct a base fluid"</h2>
      <Field label="Name" value={edit @draft} required autofocus/>
      <p class="muted">"Its tests stay with it. For a different fluid, add a new one."</p>
      <DialogButtons accept="Save" on.cancel={on.close()}/>
    </form>
  </dialog.Dialog>
}
