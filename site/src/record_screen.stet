// The form on which an engineer records a bench test.
import editing { Draft }
import locale
import router
import time
import widgets/toasts
import ../../share/marks { Outcome }
import ../../share/materials { Catalog }
import ../../share/pairs { Dose, Pair }
import ../../src/account
import ../../src/bench { Entry }
import ../../src/catalog
import ./layout { Field, Shell }
import ./sketch { Line, Sketch }
import ./typed_amount { TypedAmount }

// A link can fill in the `pair`, and say which screen to go `back` to.
view RecordScreen(pair: Sketch = Sketch {}, back: Text = "") at "/tests/new" in Shell {
  live stock = await Server.catalog.list()
  live me = await Server.account.me()

  <title>"Record a test"</title>
  <hgroup class="form-width">
    <h1>"Record a test"</h1>
    <p>"A test can't be edited afterward. If it turns out to be wrong, retire it."</p>
  </hgroup>
  if @me.is_engineer {
    <RecordForm stock={@stock} pair={pair} back={back}/>
  } else {
    <p class="alert form-width">
      "Only an engineer can record a test. A lead engineer can make you one."
    </p>
  }
}

data TypedDose { additive_id: Text, amount: TypedAmount }

fn TypedDose.dose(self) -> Dose { Dose { additive_id: @additive_id, amount: @amount.value } }

data TypedTest {
  fluid_id: Text,
  first: TypedDose,
  second: TypedDose,
  outcome: Outcome,
  tested_on: time.Date,
  notes: bench.Notes,
}

fn TypedTest.entry(self) -> Entry {
  pair = Pair { fluid_id: @fluid_id, first: @first.dose(), second: @second.dose() }
  Entry { pair, outcome: @outcome, tested_on: @tested_on, notes: @notes }
}

view RecordForm(stock: Catalog, pair: Sketch, back: Str) {
  var today = locale.local_date(Clock.now())
  var draft = Draft<TypedTest>.blank().preset((edit new) => {
    if @today is some(day) { new.tested_on.set(day) }
    new.fluid_id.set(pair.fluid_id)
    if pair.lines.get(0) is some(line) { fill(edit new.first, line) }
    if pair.lines.get(1) is some(line) { fill(edit new.second, line) }
  })

  action record(typed: TypedTest) {
    skip if running

    number = await Server.bench.record(typed.entry())
    toasts.show("Test {number} is on record.", kind: :success)
    router.push(Href.on_this_site(back) else "/tests/{number}")
  }

  <form class="card form-width" edits={edit @draft} key="{pair}" on.submit={record(form)}>
    <div class="two-fields">
      <div>
        <label>
          "Base fluid"
          <select value={edit @draft.fluid_id} required>
            <option value="">"Choose…"</option>
            for fluid in stock.fluids { <option value={fluid.id}>{fluid.name}</option> }
          </select>
        </label>
      </div>
      <Field label="Tested on" type="date" value={edit @draft.tested_on} required/>
    </div>
    <DoseFields which="First" stock={stock} dose={edit @draft.first}/>
    <DoseFields which="Second" stock={stock} dose={edit @draft.second}/>
    <fieldset class="outcomes">
      <legend>"Did the mix behave?"</legend>
      <label class="passed">
        <input type="radio" value="pass" checked={edit @draft.outcome}/>
        "Yes, it passed"
      </label>
      <label class="failed">
        <input type="radio" value="failure" checked={edit @draft.outcome}/>
        "No, it failed"
      </label>
    </fieldset>
    <label>
      "Notes"
      <textarea
        value={edit @draft.notes}
        placeholder="What you saw, temperature, aging, lot numbers"
      ></textarea>
    </label>
    <footer>
      <button type="button" on.click={router.push(Href.on_this_site(back) else "/tests")}>
        "Cancel"
      </button>
      <button class="primary">"Record test"</button>
    </footer>
  </form>
}

fn fill(edit dose: Draft<TypedDose>, line: Line) {
  dose.additive_id.set(line.additive_id)
  if line.amount is some(amount) { dose.amount.set(amount) }
}

view DoseFields(which: Str, stock: Catalog, edit dose: Draft<TypedDose>) {
  <div class="two-fields">
    <div>
      <label>
        "{which} additive"
        <select value={edit @dose.additive_id} required>
          <option value="">"Choose…"</option>
          for additive in stock.additives { <option value={additive.id}>{additive.name}</option> }
        </select>
      </label>
    </div>
    <div>
      <label>
        "Amount"
        <span class="input">
          <input
            aria-label="{which} amount"
            inputmode="decimal"
            value={edit @dose.amount}
            required
          />
          <span class="unit">{stock.additive(@dose.additive_id.text())?.unit.label else ""}</span>
        </span>
      </label>
    </div>
  </div>
}
