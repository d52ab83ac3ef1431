// These tests run the real server on a simulated network, disk and clock.
import server/scenarios { Reply, TestClient, anonymous, as_user, checkpoint, kill, start, wait }
import ./samples { patients, patients_json }

fn with_server(scene: fn()) {
  scenarios.run(main, settings: ["OWNER_NAME=olive", "OWNER_PASSWORD=a long password"], scene)
}

fn log_in_owner() -> TestClient {
  as_user("olive")
    .with_login(anonymous().post("/login", `{"name":"olive","password":"a long password"}`))
}

fn new_key(owner: TestClient, name: Str) -> Reply {
  owner.post("/analysts/{name}/keys", `{"label":"laptop"}`)
}

fn using(key: Reply, name: Str) -> TestClient {
  as_user(name).with_header("authorization", "Bearer {key.text_at("key")}")
}

fn add_analyst(owner: TestClient, name: Str, budget: Str) -> TestClient {
  expect owner.put("/analysts/{name}", "\{\"budget\":{budget}}").status() == 200
  using(new_key(owner, name), name)
}

test "the owner grants a budget, and nobody else can" with scenarios {
  with_server(() => {
    owner = log_in_owner()
    expect owner.put("/analysts/ann", `{"budget":1.5}`).body
      == `{"name":"ann","budget":1.500,"spent":0.000,"remaining":1.500}`

    for budget in ["-1", "0.0001", "1000001", "null"] {
      expect owner.put("/analysts/ann", "\{\"budget\":{budget}}").status() == 400
    }

    expect anonymous().put("/analysts/ann", `{"budget":9}`).status() == 401
    expect owner.post("/logout", "").status() == 204
    expect owner.put("/analysts/ann", `{"budget":9}`).status() == 401
  })
}

test "the owner defines the table, and that outlasts a crash" with scenarios {
  with_server(() => {
    owner = log_in_owner()
    expect owner.get("/table").text_at("error") == "no_table"
    expect owner.put("/table", patients_json.replace("120", "-1")).status() == 400
    expect owner.put("/table", patients_json).status() == 200

    kill()
    start([])
    expect owner.get("/table").body == patients_json
  })
}

test "a batch of rows is saved whole or not at all, and stays out of the log" with scenarios {
  with_server(() => {
    (owner, since) = (log_in_owner(), checkpoint())
    good = `"pat-one":{"age":70,"region":"north","smoker":true}`
    bad = `"pat-two":{"age":170,"region":"north","smoker":true}`
    expect owner.post("/rows", "\{\"put\":\{{good}}}").text_at("error") == "no_table"
    _ = owner.put("/table", patients_json)

    expect owner.post("/rows", "\{\"put\":\{{good},{bad}}}").text_at("field") == "put.pat-two.age"
    expect owner.post("/rows", "\{\"put\":\{{good}},\"remove\":[\"pat-one\"]}").status() == 400
    expect owner.post("/rows", `{"put":{"pat-three":7}}`).status() == 400
    expect owner.post("/rows", `{}`).body == `{"version":1,"rows":0}`
    for _ in 0..2 {
      expect owner.post("/rows", "\{\"put\":\{{good}}}").body == `{"version":2,"rows":1}`
    }

    expect owner.post("/rows", `{"remove":["pat-one"]}`).body == `{"version":3,"rows":0}`
    expect not since.was_logged("pat-")
  })
}

test "an analyst's key works until it's revoked, and opens none of the owner's routes"
    with scenarios {
  with_server(() => {
    owner = log_in_owner()
    _ = owner.put("/table", patients_json)
    expect new_key(owner, "ann").status() == 404
    ann = add_analyst(owner, "ann", "1")
    _ = add_analyst(owner, "bo", "2")
    expect ann.get("/budget").body
      == `{"name":"ann","budget":1.000,"spent":0.000,"remaining":1.000}`
    expect ann.get("/table").body == patients_json
    expect owner.get("/analysts").text_at("analysts.1.name") == "bo"

    key_path = "/analysts/ann/keys/{owner.get("/analysts/ann/keys").text_at("keys.0.id")}"
    refused = [
      ann.put("/analysts/ann", `{"budget":9}`),
      ann.get("/analysts"),
      ann.get("/analysts/bo/keys"),
      new_key(ann, "bo"),
      ann.delete(key_path),
      ann.put("/table", patients_json),
      ann.post("/rows", "\{}"),
      anonymous().get("/table"),
      anonymous().get("/budget"),
      owner.get("/budget"),
    ]

    expect refused.all(reply => reply.status() == 401)
    expect owner.delete(key_path.replace("/ann/", "/bo/")).status() == 404
    expect owner.delete(key_path).status() == 204
    expect ann.get("/budget").status() == 401
  })
}

test "an old session needs the password to create a key" with scenarios {
  with_server(() => {
    owner = log_in_owner()
    _ = owner.put("/analysts/ann", `{"budget":1}`)
    wait(11m)
    expect new_key(owner, "ann").status() == 403
    expect owner.post("/analysts/ann/keys", `{"password":"a long password"}`).status() == 201
  })
}
