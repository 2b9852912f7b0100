import server/scenarios
import ./currencies { two_teams }
import ./scenes { extending, with_server }

with scenarios

test "the datasets that inherit a definition are listed once each, in pages" {
  with_server(() => {
    (platform, _) = two_teams()
    expect platform.get("/datasets?inherits=currency").body
      == `{"names":["dirty","empty","legacy","orders","quotes"],"next":null}`

    path = "/datasets?inherits=currency&limit=2"
    first = platform.get(path)
    second = platform.get("{path}&from={first.text_at("next")}")
    expect first.json_at("names") == `["dirty","empty"]`
    expect second.json_at("names") == `["legacy","orders"]`
    expect platform.get("{path}&from={second.text_at("next")}").body
      == `{"names":["quotes"],"next":null}`
  })
}

test "a definition's heirs are listed at any depth, and it isn't one of them" {
  with_server(() => {
    (platform, sales) = two_teams()
    expect sales.get("/definitions?inherits=currency").body == `{"names":["money"],"next":null}`
    expect sales.get("/definitions?inherits=money").body == `{"names":[],"next":null}`

    _ = platform.put("/definitions/price", extending(["money", "money"]))
    _ = platform.put("/definitions/fee", extending(["price", "money"]))
    _ = platform.put("/definitions/unrelated", `{}`)
    expect sales.get("/definitions?inherits=currency&limit=3").body
      == `{"names":["fee","money","price"],"next":null}`
  })
}

test "asking what inherits an unknown definition gets 404" {
  with_server(() => {
    (_, sales) = two_teams()
    for list in ["datasets", "definitions"] {
      for name in ["nope", "orders", "", ".."] {
        expect sales.get("/{list}?inherits={name}").status() == 404
      }
    }
  })
}
