// The owner's routes for the table: its definition and its rows.
import json
import server/scenarios { Reply, TestClient, checkpoint, kill, start }
import ../samples { patient, patients_json }
import ./helpers { log_in_owner, put_patient, set_up_six, with_server }

test "the owner defines the table, and that outlasts a crash" with scenarios {
  with_server(() => {
    owner = log_in_owner()
    expect owner.get("/table").text_at("error") == "no_table"
    expect owner.put("/table", patients_json.replace("120", "-1")).status() == 400
    expect owner.put("/table", patients_json).status() == 200

    kill()
    start([])
    expect owner.get("/table").body == patients_json
  })
}

test "a batch of rows is saved whole or not at all, and stays out of the log" with scenarios {
  with_server(() => {
    (owner, since) = (log_in_owner(), checkpoint())
    good = `"pat-one":{"age":70,"region":"north","smoker":true}`
    bad = `"pat-two":{"age":170,"region":"north","smoker":true}`
    expect owner.post("/rows", "\{\"put\":\{{good}}}").text_at("error") == "no_table"
    _ = owner.put("/table", patients_json)

    expect owner.post("/rows", "\{\"put\":\{{good},{bad}}}").text_at("field") == "put.pat-two.age"
    expect owner.post("/rows", "\{\"put\":\{{good}},\"remove\":[\"pat-one\"]}").status() == 400
    expect owner.post("/rows", `{"put":{"pat-three":7}}`).status() == 400
    expect owner.post("/rows", `{}`).body == `{"version":1,"rows":0}`
    for _ in 0..2 {
      expect owner.post("/rows", "\{\"put\":\{{good}}}").body == `{"version":2,"rows":1}`
    }

    expect owner.post("/rows", `{"remove":["pat-one"]}`).body == `{"version":3,"rows":0}`
    expect not since.was_logged("pat-")
  })
}

// Puts the row p7, and removes this many ids that the table doesn't have.
fn put_and_remove(owner: TestClient, unknown: Int) -> Reply {
  batch = json
    .object()
    .object("put", json.object().put("p7", patient(30)))
    .put("remove", List.filled_by(unknown, at => "unknown{at}"))
  owner.post("/rows", batch.finish())
}

test "a batch may have 10,000 ids, and an id 128 bytes" with scenarios {
  with_server(() => {
    owner = set_up_six("10")
    expect put_and_remove(owner, 10_000).status() == 400
    expect put_and_remove(owner, 9_999).body == `{"version":3,"rows":7}`
    expect put_patient(owner, "p".repeat(129), 30).status() == 400
    expect put_patient(owner, "p".repeat(128), 30).body == `{"version":4,"rows":8}`
  })
}
