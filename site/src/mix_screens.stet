// One saved mix, and the screen on which its owner changes it.
import calls { Edit }
import icons { Icon }
import locale
import router
import widgets/dialog
import ../../share/materials { Name }
import ../../src/catalog
import ../../src/mixes { ShownMix, Recipe }
import ./layout { Field, Shell }
import ./mix_pairs { MixPairs }
import ./mix_summary { Summary }
import ./save_mix { SaveMixButton }
import ./sketch { Sketch }
import ./workbench { Workbench }

view MixScreen(id: Text) at "/mixes/{id}" in Shell {
  live saved = await Server.mixes.one(id)
  live sketch = Sketch.from_doses(@saved.recipe.plan.fluid_id, @saved.recipe.plan.doses)

  <title>{@saved.recipe.name}</title>
  <header>
    <hgroup>
      <h1>{@saved.recipe.name}</h1>
      <p>
        "Saved by {@saved.owner} on {locale.moment_date(@saved.saved_at)}. Its marks follow the latest tests."
      </p>
    </hgroup>
    <div class="row screen-only">
      if @saved.may_delete { <DeleteButton saved={@saved}/> }
      <a class="button" href="/?mix={@sketch}"><Icon name={icons.copy_icon}/>"Try a copy"</a>
      if @saved.may_change {
        name = @saved.recipe.name
        <a
          class="button primary"
          href="/mixes/{id}/change?mix={@sketch}&name={name}&old_mix={@sketch}&old_name={name}"
        >
          <Icon name={icons.pencil}/>"Change"
        </a>
      }
    </div>
  </header>
  <Summary grid={@saved.grid}/>
  <MixPairs grid={@saved.grid}/>
}

view DeleteButton(saved: ShownMix) {
  live decision = calls.deciding_on(saved.recipe)

  <button
    class="ghost"
    on.click={
      question = "Delete {saved.recipe.name}?"
      if await dialog.confirm(
        question,
        detail: "Its tests stay on record.",
        accept: "Delete mix",
        is_destructive: true,
      ) {
        await Server.mixes.delete(saved.id, @decision.seen)
        router.replace("/mixes")
      }
    }
  >
    <Icon name={icons.trash_2}/>"Delete"
  </button>
}

// The changed mix is in the address, so that it's still there after a reload or a visit to record a
// test. So is the mix that it began as, by which the server tells that a save would undo another.
view ChangeMixScreen(
  id: Text,
  edit mix: Sketch = Sketch {},
  edit name: Text = "",
  old_mix: Sketch = Sketch {},
  old_name: Text = "",
) at "/mixes/{id}/change" in Shell {
  live saved = await Server.mixes.one(id)
  live stock = await Server.catalog.list()

  action save(name: Name) {
    skip if running

    changed = @mix.whole() else return
    began_as = recipe_of(old_name, old_mix) else fail calls.invalid(
      "This link is incomplete. Save this as a new mix, or cancel and start again."
    )
    _ = await Server.mixes.update(id, Edit.of(began_as, Recipe { name, plan: changed }))
    router.replace("/mixes/{id}")
  }

  <title>"Change {@saved.recipe.name}"</title>
  <h1>"Change a mix"</h1>
  <div class="row change-bar">
    <form id="change" on.submit={save(form)}>
      <Field label="Mix name" name="name" value={edit @name} required autocomplete="off"/>
    </form>
    <button class="ghost end" on.click={router.replace("/mixes/{id}")}>"Cancel"</button>
    <SaveMixButton label="Save as new" sketch={@mix}/>
    <button class="primary" form="change" disabled={@mix.whole() is none}>"Save changes"</button>
  </div>
  <Workbench stock={@stock} sketch={edit @mix}/>
}

fn recipe_of(name: Str, sketch: Sketch) -> Recipe? {
  Recipe { name: try Name.of(name), plan: try sketch.whole() }
}
