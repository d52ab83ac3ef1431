// What the scenes share: the server and its callers, tables, requests, and ways to read a reply.
import json
import server/scenarios { Checkpoint, Reply, TestClient, anonymous, as_user }
import ../main
import ../samples { patient, patients_json }

pub fn with_server(scene: fn()) {
  scenarios.run(main.main, settings: ["OWNER_NAME=olive", "OWNER_PASSWORD=a long password"], scene)
}

pub fn log_in(name: Str) -> Reply {
  anonymous()
    .post("/login", json.object().put("name", name).put("password", "a long password").finish())
}

pub fn log_in_owner() -> TestClient { as_user("olive").with_login(log_in("olive")) }

pub fn new_key(owner: TestClient, name: Str) -> Reply {
  owner.post("/analysts/{name}/keys", `{"label":"laptop"}`)
}

pub fn using(key: Reply, name: Str) -> TestClient {
  as_user(name).with_header("authorization", "Bearer {key.text_at("key")}")
}

pub fn add_analyst(owner: TestClient, name: Str, budget: Str) -> TestClient {
  expect owner.put("/analysts/{name}", "\{\"budget\":{budget}}").status() == 200
  using(new_key(owner, name), name)
}

// Defines the table, with one patient of each age from 0 to 99. Those of even ages are in the
// north.
pub fn set_up_table(epsilon: Str) -> TestClient {
  owner = log_in_owner()
  expect owner.put("/table", patients_json.replace("0.100", epsilon)).status() == 200
  put_patients(owner, 0, 100)
  owner
}

pub fn put_patients(owner: TestClient, from: Int, to: Int) {
  var rows = json.object()
  for n in from..to {
    rows = rows.put("p{n}", patient(n % 100, if n % 2 == 0 { "north" } else { "south" }))
  }

  expect owner.post("/rows", json.object().object("put", rows).finish()).status() == 200
}

pub fn put_patient(owner: TestClient, id: Str, age: Int) -> Reply {
  owner.post("/rows", json.object().object("put", json.object().put(id, patient(age))).finish())
}

// Defines the table with three regions, and puts six patients in one batch.
pub fn set_up_six(epsilon: Str) -> TestClient {
  owner = log_in_owner()
  expect owner.put("/table", three_regions(epsilon)).status() == 200
  rows = json.object()
    .put("p1", patient(10))
    .put("p2", patient(18, "north", true))
    .put("p3", patient(64))
    .put("p4", patient(65, "south", true))
    .put("p5", patient(70, "south", true))
    .put("p6", patient(80))
  expect owner.post("/rows", json.object().object("put", rows).finish()).status() == 200
  owner
}

pub fn three_regions(epsilon: Str) -> Text {
  patients_json.replace(`,"west"`, "").replace("0.100", epsilon)
}

pub fn ask(analyst: TestClient, predicate: Str) -> Reply {
  analyst.post("/counts", json.object().put("predicate", predicate).finish())
}

pub fn break_down(analyst: TestClient, body: Str) -> Reply { analyst.post("/breakdowns", body) }

pub const by_region_and_band = `{"by":[{"column":"region"},{"column":"age","cuts":[18,65]}]}`
pub const by_region = `{"by":[{"column":"region"}]}`
pub const by_smoker = `{"by":[{"column":"smoker"}]}`
pub const by_age = `{"by":[{"column":"age"}]}`

// Adds a field to a breakdown's body. `value` is JSON.
pub fn with_field(body: Str, name: Str, value: Str) -> Text {
  "{body.trim_suffix("}")},\"{name}\":{value}}"
}

pub fn with_min_size(body: Str, min_size: Str) -> Text { with_field(body, "min_size", min_size) }

pub const refused_predicates: List<Text> = [
  "age >",
  "height > 1",
  `region = "nrth"`,
  "age < 18 or smoker",
]

// Bodies that get 400, each with its error's code.
pub const refused_breakdowns: List<(Text, Text)> = [
  (`{"by":[{"groups":["age >= 65","smoker"]}]}`, "overlapping_groups"),
  (`{"predicate":"age < 18","by":[{"groups":["age >= 65","smoker"]}]}`, "overlapping_groups"),
  (`{"by":[{"groups":["age > 100","age > 110"]}]}`, "overlapping_groups"),
  (`{"by":[{"column":"age","cuts":[65,18]}]}`, "bad_breakdown"),
  (`{"by":[{"column":"age","cuts":[18,18]}]}`, "bad_breakdown"),
  (`{"by":[{"column":"age","cuts":[0]}]}`, "bad_breakdown"),
  (`{"by":[{"column":"age","cuts":[121]}]}`, "bad_breakdown"),
  (`{"by":[{"column":"age","cuts":[]}]}`, "bad_breakdown"),
  (`{"by":[{"column":"age","cuts":[18.5]}]}`, "bad_breakdown"),
  (`{"by":[{"column":"region","cuts":[1]}]}`, "bad_breakdown"),
  (`{"by":[{"column":"height"}]}`, "bad_breakdown"),
  (`{"by":[]}`, "bad_breakdown"),
  (
    `{"by":[{"column":"smoker"},{"column":"smoker"},{"column":"smoker"},{"column":"smoker"}]}`,
    "bad_breakdown",
  ),
  (`{"by":[{"column":"age"},{"column":"age"}]}`, "bad_breakdown"),
  (`{"by":[{"groups":["age > 60 or smoker"]}]}`, "bad_predicate"),
  (`{}`, "bad_request"),
  (`{"by":[{}]}`, "bad_request"),
  (`{"by":[{"column":"age","cut":[18]}]}`, "unknown_name"),
  (`{"predicate":null,"by":[{"column":"age"}]}`, "bad_request"),
]

pub fn refusal(reply: Reply) -> Text { "{reply.status()} {reply.text_at("error")}" }

pub fn bill(reply: Reply) -> Text {
  "{reply.json_at("charged")}, leaving {reply.json_at("remaining")}"
}

// One field of each cell, as JSON.
pub fn of_cells(reply: Reply, field: Str) -> List<Text> {
  List.filled_by(reply.int_at("cells.size"), at => reply.json_at("cells.{at}.{field}"))
}

pub fn counts_in(reply: Reply) -> Text { of_cells(reply, "count").join(" ") }

pub fn spent(analyst: TestClient) -> Text { analyst.get("/budget").json_at("spent") }

pub fn times_counted(since: Checkpoint) -> Int {
  since.log_lines().count(line => line.contains("count rows"))
}
