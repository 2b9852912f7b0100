import server/scenarios { anonymous, kill, start }
import ./scenes { sign_up, with_server }

with scenarios

test "only its owner replaces a definition, even after a crash" {
  with_server(() => {
    (ann, bo) = (sign_up("ann"), sign_up("bo"))
    expect ann.put("/definitions/id", `{"columns":{"id":{"type":"string"}}}`).status() == 201

    kill()
    start([])
    expect anonymous().put("/definitions/id", `{}`).status() == 401
    expect bo.put("/definitions/id", `{}`).status() == 403
    expect ann.put("/definitions/id", `{}`).status() == 200
  })
}

test "a definition that's malformed is refused, and not half understood" {
  with_server(() => {
    ann = sign_up("ann")
    for body in [
      `{"colums":{}}`,
      `{"columns":{"id":{"nulable":false}}}`,
      `{"columns":{"id":{"nullable":null}}}`,
      `{"columns":{"id":{"nullable":false},"id":{"nullable":true}}}`,
      `{"columns":{"":{}}}`,
      `{"min_rows":-1}`,
      `{"extends":["a/b"]}`,
    ] {
      expect ann.put("/definitions/id", body).status() == 400
    }
  })
}
