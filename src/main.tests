// Tests of the whole server, which find each route by themselves.
import server/access_test { Customer }
import server/request_search
import server/scenarios
import ./scenes { extending, new_pipeline, profile_of, sign_up, with_server }

with scenarios

fn set_up_team(name: Str) -> Customer {
  owner = sign_up(name)
  _ = owner.put("/definitions/{name}", `{"columns":{"id":{"type":"string"}}}`)
  _ = owner.put("/datasets/{name}/contract", extending([name]))
  pipeline = new_pipeline(owner, name)
  _ = pipeline.put("/datasets/{name}/versions/v1", profile_of(rows: 1))
  Customer { people: [owner, pipeline] }
}

// This fails if a generated request breaks a rule in state.stet, causes a panic or gets a 500.
test "no sequence of requests breaks a rule" (seed: request_search.Seed) {
  request_search.run(with_server, seed, set_up_team)
}
