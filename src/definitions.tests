import tasks
import server/scenarios { anonymous, kill, start }
import ./scenes { megabyte_body, sign_up, with_server }

with scenarios

test "only its owner replaces a definition, even after a crash" {
  with_server(() => {
    (ann, bo) = (sign_up("ann"), sign_up("bo"))
    expect ann.put("/definitions/id", `{"columns":{"id":{"type":"string"}}}`).status() == 201

    kill()
    start([])
    expect anonymous().put("/definitions/id", `{}`).status() == 401
    expect bo.put("/definitions/id", `{}`).status() == 403
    expect ann.put("/definitions/id", `{}`).status() == 200
  })
}

test "a definition that's malformed is refused, and not half understood" {
  with_server(() => {
    ann = sign_up("ann")
    for body in [
      `{"colums":{}}`,
      `{"columns":{"id":{"nulable":false}}}`,
      `{"columns":{"id":{"nullable":null}}}`,
      `{"columns":{"id":{"nullable":false},"id":{"nullable":true}}}`,
      `{"columns":{"":{}}}`,
      `{"min_rows":-1}`,
      `{"extends":["a/b"]}`,
    ] {
      expect ann.put("/definitions/id", body).status() == 400
    }
  })
}

test "a definition reads back as it was written, with its nulls" {
  with_server(() => {
    (ann, bo) = (sign_up("ann"), sign_up("bo"))
    body = `{"extends":[],"columns":{"id":{"type":"string","allowed":null}},"max_rows":null}`
    _ = ann.put("/definitions/id", body)
    _ = ann.put("/definitions/other", `{}`)

    shown = bo.get("/definitions/id")
    expect shown.json_at("definition") == body and shown.text_at("owner") == "ann"

    first = bo.get("/definitions?limit=1")
    expect first.json_at("names") == `["id"]`
    expect bo.get("/definitions?from={first.text_at("next")}").body
      == `{"names":["other"],"next":null}`
  })
}

test "an edit that closes a cycle is refused with the whole cycle, and changes nothing" {
  with_server(() => {
    ann = sign_up("ann")
    _ = ann.put("/definitions/a", `{}`)
    _ = ann.put("/definitions/b", `{"extends":["a"]}`)
    _ = ann.put("/definitions/c", `{"extends":["b"]}`)

    refused = ann.put("/definitions/a", `{"extends":["c"]}`)
    expect refused.status() == 409 and refused.json_at("cycle") == `["a","c","b","a"]`
    expect refused.text_at("message") == "a extends c extends b extends a"
    expect ann.get("/definitions/a").int_at("definition.extends.size") == 0

    expect ann.put("/definitions/new", `{"extends":["new"]}`).json_at("cycle") == `["new","new"]`
    expect ann.put("/definitions/new", `{"extends":["z"]}`).text_at("error") == "unknown_definition"
    expect ann.get("/definitions/new").status() == 404
  })
}

test "of two edits that would close a cycle between them, just one is saved" {
  with_server(() => {
    ann = sign_up("ann")
    for name in ["d0", "d1"] { _ = ann.put("/definitions/{name}", `{}`) }
    statuses = simulate(only: [], () => tasks.map_index(2, i => {
      ann.put("/definitions/d{i}", "\{\"extends\":[\"d{1 - i}\"]}").status()
    }))

    expect statuses.sorted() == [200, 409]
  })
}

test "its owner can delete a definition once nothing extends it" {
  with_server(() => {
    (ann, bo) = (sign_up("ann"), sign_up("bo"))
    _ = ann.put("/definitions/parent", `{}`)
    expect bo.put("/definitions/child", `{"extends":["parent","parent"]}`).status() == 201

    expect ann.delete("/definitions/parent").text_at("error") == "in_use"
    expect ann.delete("/definitions/child").status() == 403
    expect bo.delete("/definitions/child").status() == 204
    expect ann.delete("/definitions/parent").status() == 204
    expect ann.delete("/definitions/parent").status() == 404
  })
}

test "an account that's over its quota is refused, until it makes room" {
  set_time_limit(120s)
  with_server(() => {
    ann = sign_up("ann")
    large = megabyte_body()
    for i in 0..16 { expect ann.put("/definitions/d{i}", large).status() == 201 }
    refused = ann.put("/definitions/more", large)
    expect refused.status() == 409 and refused.contains("16 MiB")
    _ = ann.put("/definitions/d0", `{}`)
    expect ann.put("/definitions/more", large).status() == 201
  })
}
