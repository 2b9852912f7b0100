// Tests of the whole server, which find each route by themselves.
import server/access_test { Customer }
import server/request_search
import server/scenarios
import ./scenes { extending, new_pipeline, sign_up, with_server }

with scenarios

fn set_up_team(name: Str) -> Customer {
  owner = sign_up(name)
  _ = owner.put("/definitions/{name}-id", `{}`)  // These two leave something to undo.
  _ = owner.put("/datasets/{name}/contract", `{}`)
  _ = owner.put("/definitions/{name}-id", `{"columns":{"id":{"type":"string"}}}`)
  _ = owner.put("/datasets/{name}/contract", extending(["{name}-id"]))
  pipeline = new_pipeline(owner, name)
  columns = `"id":{"type":"int","nulls":0,"values":["1","2"]},"note":{"type":"string","nulls":1}`
  _ = pipeline.put("/datasets/{name}/versions/v1", "\{\"rows\":2,\"columns\":\{{columns}}}")
  Customer { people: [owner, pipeline] }
}

// This fails if a generated request breaks a rule in state.stet, causes a panic or gets a 500.
test "no sequence of requests breaks a rule" (seed: request_search.Seed) {
  set_time_limit(120s)
  request_search.run(with_server, seed, set_up_team)
}

// Everyone may extend any definition, preview any edit, and read everything but a dataset's keys.
test "no route lets one team change what another owns" {
  set_time_limit(5m)
  access_test.run(with_server, set_up_team, [
    :shared("GET /"),
    :shared("GET /dashboard.js"),
    :shared("GET /events"),
    :shared("GET /definitions/*"),
    :shared("GET /datasets"),
    :shared("GET /datasets/:dataset/contract/*"),
    :shared("GET /datasets/:dataset/versions/*"),
    :shared("GET /datasets/:dataset/verdict"),
    :shared("POST /definitions/:name/preview"),
    :shared("POST /datasets/:dataset/contract/preview"),
    // These take another team's name in `extends`. The rules in state.stet cover what they change.
    :shared("PUT /definitions/:name"),
    :shared("PUT /datasets/:dataset/contract"),
    :shared_table("counters"),
  ])
}
