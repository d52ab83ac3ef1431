// The owner's routes for analysts: their budgets and their API keys.
import server/scenarios { Reply, anonymous, wait }
import ../samples { patients_json }
import ./helpers { add_analyst, log_in_owner, new_key, with_server }

test "the owner grants a budget, and nobody else can" with scenarios {
  with_server(() => {
    owner = log_in_owner()
    expect owner.put("/analysts/ann", `{"budget":1.5}`).body
      == `{"name":"ann","budget":1.500,"spent":0.000,"remaining":1.500}`

    for budget in ["-1", "0.0001", "1000001", "null"] {
      expect owner.put("/analysts/ann", "\{\"budget\":{budget}}").status() == 400
    }

    expect anonymous().put("/analysts/ann", `{"budget":9}`).status() == 401
    expect owner.post("/logout", "").status() == 204
    expect owner.put("/analysts/ann", `{"budget":9}`).status() == 401
  })
}

test "an analyst's key works until it's revoked, and opens none of the owner's routes"
    with scenarios {
  with_server(() => {
    owner = log_in_owner()
    _ = owner.put("/table", patients_json)
    expect new_key(owner, "ann").status() == 404
    ann = add_analyst(owner, "ann", "1")
    _ = add_analyst(owner, "bo", "2")
    expect ann.get("/budget").body
      == `{"name":"ann","budget":1.000,"spent":0.000,"remaining":1.000}`
    expect ann.get("/table").body == patients_json
    expect owner.get("/analysts").text_at("analysts.1.name") == "bo"

    key_path = "/analysts/ann/keys/{owner.get("/analysts/ann/keys").text_at("keys.0.id")}"
    refused = [
      ann.put("/analysts/ann", `{"budget":9}`),
      ann.get("/analysts"),
      ann.get("/analysts/bo/keys"),
      new_key(ann, "bo"),
      ann.delete(key_path),
      ann.put("/table", patients_json),
      ann.post("/rows", "\{}"),
      anonymous().get("/table"),
      anonymous().get("/budget"),
      owner.get("/budget"),
    ]

    expect refused.all(reply => reply.status() == 401)
    expect owner.delete(key_path.replace("/ann/", "/bo/")).status() == 404
    expect owner.delete(key_path).status() == 204
    expect ann.get("/budget").status() == 401
  })
}

test "an old session needs the password to create a key" with scenarios {
  with_server(() => {
    owner = log_in_owner()
    _ = owner.put("/analysts/ann", `{"budget":1}`)
    wait(11m)
    expect new_key(owner, "ann").status() == 403
    expect owner.post("/analysts/ann/keys", `{"password":"a long password"}`).status() == 201
  })
}

fn names_in(page: Reply) -> List<Text> {
  List.filled_by(page.int_at("analysts.size"), at => page.text_at("analysts.{at}.name"))
}

test "analysts are listed by name, a page at a time" with scenarios {
  with_server(() => {
    owner = log_in_owner()
    for name in ["ann", "cy", "bo"] { _ = add_analyst(owner, name, "30") }
    first = owner.get("/analysts?limit=2")
    expect names_in(first) == ["ann", "bo"]
    last = owner.get("/analysts?limit=2&from={first.text_at("next")}")
    expect names_in(last) == ["cy"] and not last.body.contains("next")
    for limit in [0, 1_001] { expect owner.get("/analysts?limit={limit}").status() == 400 }
  })
}
