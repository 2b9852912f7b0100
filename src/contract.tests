// Each layer extends the one before it.
fn resolved(layers: [Str]) -> Contract {
  chain = List.filled_by<List<Int>>(layers.size, at => if at == 0 { [] } else { [at - 1] })
  resolve(
    layers.map(layer => Frozen.of(json.decode_strict<Definition>(layer))),
    chain,
    effort.unlimited,
  )
}

const strict =
  `{"min_rows":1,"max_rows":9,"columns":{"c":{"type":"t","nullable":false,"allowed":["a"]}}}`

test "a child overrides just the fields that it sets" {
  child = resolved([strict, `{"max_rows":5,"columns":{"c":{"allowed":["b"]},"d":{}}}`])
  expect child.min_rows == 1 and child.max_rows == 5 and child.columns.keys() == ["c", "d"]
  expect child.columns["c"] == Column { type_name: "t", nullable: false, allowed: some(["b"]) }
  expect child.columns["d"] == Column { type_name: none, nullable: true, allowed: none }
}

test "a child can lift each rule that it inherits, and a grandchild can set it again" {
  lifts =
    `{"min_rows":null,"max_rows":null,"columns":{"c":{"type":null,"nullable":true,"allowed":null}}}`
  expect resolved([strict, lifts]) == resolved([`{"columns":{"c":{}}}`])
  expect resolved([strict, lifts, strict]) == resolved([strict])
}

test "a layer that sets nothing changes nothing" {
  expect resolved([strict, `{}`, `{"columns":{"c":{}}}`]) == resolved([strict])
}

expect is_name("2027-01-07T09:00:00+01:00") and is_name("sales.orders_v2")
expect not is_name("") and not is_name("..") and not is_name("a b") and not is_name("a".repeat(201))

test "two definitions have the same text just if their JSON is the same" (
  one: Definition,
  other: Definition,
) {
  reordered = Map.of_pairs(one.columns.map((name, column) => (name, column)).reversed())
  for near in [
    json.decode<Definition>(json.encode(one)),
    Definition { ..one, columns: reordered },
    Definition { ..one, columns: other.columns },
    Definition { ..other, columns: one.columns },
  ] {
    expect one.has_the_text_of(near) == (json.encode(one) == json.encode(near))
  }
}
