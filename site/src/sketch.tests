test "a sketch comes back from its address as it was" (amounts: List<TypedAmount?>) {
  lines = List.filled_by(amounts.size, i => Line { additive_id: "a{i}", amount: amounts[i] })
  sketch = Sketch { fluid_id: each("", "f1"), lines }
  expect Sketch.read("{sketch}") == sketch
}

test "a damaged address loses only what's damaged" {
  sketch = Sketch.read("f1~a_100~~a_9~b_-1~c_lots~d_0.125") else panic("any text reads")
  expect "{sketch}" == "f1~a_100~b~c~d_0.125"
}
