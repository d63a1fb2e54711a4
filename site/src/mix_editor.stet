// The fields in which a mix is entered.
import icons { Icon }
import text_search
import widgets/combobox { Combobox }
import ../../share/materials { Additive, Catalog }
import ../../share/mix { max_additives }
import ./offers { Offer }
import ./sketch { Line, Sketch }
import ./typed_amount { TypedAmount }

pub view MixEditor(stock: Catalog, edit sketch: Sketch) {
  fn add(additive: Additive) {
    if @sketch.has(additive.id) { return }
    @sketch.lines.push(Line { additive_id: additive.id })
    Window.focus("amount-{additive.id}")
  }

  <label>
    "Base fluid"
    <select value={edit @sketch.fluid_id}>
      <option value="">"Choose…"</option>
      for fluid in stock.fluids { <option value={fluid.id}>{fluid.name}</option> }
    </select>
  </label>
  <ul class="list lines">
    for i, line in @sketch.lines {
      <LineFields
        id={line.additive_id}
        additive={stock.additive(line.additive_id)}
        amount={edit @sketch.lines[i].amount}
        on.remove={@sketch.lines.retain(other => other.additive_id != line.additive_id)}
      />
    }
  </ul>
  if @sketch.lines.size < max_additives {
    <AdditivePicker
      additives={stock.additives}
      chosen_ids={@sketch.lines.map(line => line.additive_id)}
      on.pick={add(value)}
    />
  } else {
    <p class="muted">"A mix can have up to {max_additives} additives."</p>
  }
}

view LineFields(id: Str, additive: Additive?, edit amount: TypedAmount?, on.remove) {
  live name: Text = additive?.name else "Unknown additive"

  <li>
    <div>{@name}</div>
    <span class="input">
      <input
        id="amount-{id}"
        aria-label="Amount of {@name}"
        inputmode="decimal"
        autocomplete="off"
        value={edit @amount}
      />
      <span class="unit">{additive?.unit.label else ""}</span>
    </span>
    <button class="ghost icon small" aria-label="Remove {@name}" on.click={on.remove()}>
      <Icon name={icons.x}/>
    </button>
  </li>
}

view AdditivePicker(additives: [Additive], chosen_ids: [Text], on.pick: Additive) {
  var typed = ""
  live matches =
    additives.filter(it => text_search.contains("{it.name} {it.purpose.label}", @typed.trim()))
  live offer = Offer.of(additives, chosen_ids, @typed, @matches)

  <Combobox
    aria-label="Add an additive"
    placeholder="Add an additive…"
    mode={if @offer.is_repeat { :suggest } else { :auto_highlight }}
    text={@typed}
    options={@offer.additives}
    on.input={@typed = value}
    on.pick={
      @typed = ""
      on.pick(value)
    }
  >
    view row(additive) {
      "{additive.name} "<small class="muted">{additive.purpose.label}</small>
    }
  </Combobox>
}
