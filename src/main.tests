// These tests run the real server on a simulated network, disk and clock.
import server/scenarios { TestClient, anonymous, as_user, kill, start }
import ./samples { patients, patients_json }

fn with_server(scene: fn()) {
  scenarios.run(main, settings: ["OWNER_NAME=olive", "OWNER_PASSWORD=a long password"], scene)
}

fn log_in_owner() -> TestClient {
  as_user("olive")
    .with_login(anonymous().post("/login", `{"name":"olive","password":"a long password"}`))
}

test "the owner grants a budget, and nobody else can" with scenarios {
  with_server(() => {
    owner = log_in_owner()
    expect owner.put("/analysts/ann", `{"budget":1.5}`).body
      == `{"name":"ann","budget":1.500,"spent":0.000,"remaining":1.500}`

    for budget in ["-1", "0.0001", "1000001", "null"] {
      expect owner.put("/analysts/ann", "\{\"budget\":{budget}}").status() == 400
    }

    expect anonymous().put("/analysts/ann", `{"budget":9}`).status() == 401
    expect owner.post("/logout", "").status() == 204
    expect owner.put("/analysts/ann", `{"budget":9}`).status() == 401
  })
}

test "the owner defines the table, and that outlasts a crash" with scenarios {
  with_server(() => {
    owner = log_in_owner()
    expect owner.get("/table").text_at("error") == "no_table"
    expect owner.put("/table", patients_json.replace("120", "-1")).status() == 400
    expect owner.put("/table", patients_json).status() == 200

    kill()
    start([])
    expect owner.get("/table").body == patients_json
  })
}
