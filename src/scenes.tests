// Helpers for the tests that run the real server on a simulated network, disk and clock.
import json
import server/http
import server/scenarios { TestClient, anonymous, as_user }
import ./main
import ./state { database }

pub fn with_server(scene: fn()) { scenarios.run(main.main, scene) }

// Serves the real routes, and extra ones that do what no client can. The caller opens the store,
// since those routes can only use one that's open where they're written.
pub fn serve_with(add_extra_routes: concurrent fn(edit http.Router<Text>)) {
  http.serve("127.0.0.1", 8090, http.Config {}, main.sign_in, http.coded_errors, router => {
    main.add_routes(edit router)
    add_extra_routes(edit router)
  }, store: database.upkeep())
}

pub fn sign_up(name: Str) -> TestClient {
  as_user(name).with_login(anonymous().post("/join", "name={name}&password={name}+password", :form))
}

// The body of a definition that only has parents.
pub fn extending(parents: [Str]) -> Text {
  json.object().put("extends", parents.map(parent => Text(parent))).finish()
}

// The body of a definition that takes about 1 MB, so that 16 fit in a quota and 17 don't. It allows
// `column` just one value, which no profile has.
pub fn megabyte_body(column: Str = "c") -> Text {
  settings = json.object().put("allowed", ["x".repeat(1_040_000)])
  json.object().object("columns", json.object().object(column, settings)).finish()
}

// The body of a profile that has no columns.
pub fn profile_of(rows: Int) -> Text { "\{\"rows\":{rows},\"columns\":\{}}" }

// A client that has a new key for the dataset.
pub fn new_pipeline(owner: TestClient, dataset: Str) -> TestClient {
  key = owner.post("/datasets/{dataset}/keys", `{"label":"nightly"}`).text_at("key")
  as_user("{dataset}-pipeline").with_header("authorization", "Bearer {key}")
}
