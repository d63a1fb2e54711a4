// A mix or a pair that may be only half entered, in a form that fits in an address.
import ../../share/mix { Mix }
import ../../share/pairs { Dose }
import ./typed_amount { TypedAmount }

pub data Line { key additive_id: Text, amount: TypedAmount? = none }

// It's written as FLUID~ADDITIVE_AMOUNT~ADDITIVE_AMOUNT, with ids for names.
pub data Sketch { fluid_id: Text = "", lines: List<Line> = [] }

pub fn Sketch.from_doses(fluid_id: Str, doses: [Dose]) -> Sketch {
  Sketch {
    fluid_id,
    lines: doses.map(dose => Line {
      additive_id: dose.additive_id,
      amount: TypedAmount { value: dose.amount },
    }),
  }
}

pub fn Sketch.has(self, additive_id: Str) -> Bool {
  @lines.any(line => line.additive_id == additive_id)
}

// This is none until the sketch is whole, so a line with no amount can't drop out of a check.
pub fn Sketch.whole(self) -> Mix? {
  claim (result is not none)
    == (not @fluid_id.is_empty()
      and @lines.size >= 2
      and every line in @lines { line.amount is not none })
  claim if result is some(mix) {
    mix.fluid_id == @fluid_id and mix.doses.size == @lines.size and every i, line in @lines {
      mix.doses[i].additive_id == line.additive_id and line.amount?.value == mix.doses[i].amount
    }
  }

  if @fluid_id.is_empty() or @lines.size < 2 { return none }
  var doses = List<Dose>()
  for line in @lines {
    doses.push(Dose { additive_id: line.additive_id, amount: try line.amount?.value })
  }

  Mix { fluid_id: @fluid_id, doses }
}

pub Sketch is Shown {
  fn text(self) -> Text {
    var written = @fluid_id
    for line in @lines {
      written.add("~{line.additive_id}")
      if line.amount is some(amount) { written.add("_{amount}") }
    }

    written
  }
}

// Anyone can edit an address, so this leaves out a repeated additive, and blanks a bad amount.
pub Sketch is FromText {
  fn read(text: Str) -> Sketch? {
    (fluid_id, rest) = text.cut('~')
    var sketch = Sketch { fluid_id }
    for piece in (rest else "").split('~') {
      (additive_id, amount) = piece.cut('_')
      if additive_id.is_empty() or sketch.has(additive_id) { continue }
      sketch.lines.push(Line { additive_id, amount: TypedAmount.read(amount else "") })
    }

    sketch
  }
}
