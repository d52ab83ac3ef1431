// These tests try every route of the real server, on a simulated network, disk and clock. Those
// that are about one subject are in scenes/.
import server/access_test { Customer }
import server/request_search
import server/scenarios
import ./samples { patients_json }
import ./scenes/helpers {
  add_analyst, ask, break_down, log_in_owner, new_key, put_patients, using, with_min_size,
  with_server,
}

// An analyst with two keys, one of which the owner may revoke.
fn set_up_customer(name: Str) -> Customer {
  owner = log_in_owner()
  for epsilon in ["0.200", "0.100"] {
    _ = owner.put("/table", patients_json.replace("0.100", epsilon))
  }

  put_patients(owner, 0, 2)
  _ = owner.post("/rows", `{"remove":["p0"]}`)
  analyst = add_analyst(owner, name, "0.3")
  _ = ask(analyst, "age > 60")
  _ = break_down(
    analyst,
    `{"predicate":"age > 5","by":[{"column":"age","cuts":[18]},{"groups":["smoker","not smoker"]}]}`,
  )
  _ = break_down(analyst, with_min_size(`{"by":[{"groups":["age > 60"]}]}`, "2"))
  spare = new_key(owner, name)
  Customer {
    people: [analyst],
    staff: [owner],
    staff_only: ["/analysts/*", "PUT /table", "POST /rows", "POST /logout", "POST /password"],
    leavers: [
      (
        using(spare, "{name}-spare"),
        owner.new_request("DELETE", "/analysts/{name}/keys/{spare.text_at("id")}", ""),
      ),
    ],
  }
}

// This finds each route by itself, and fails if one analyst can see or change what's another's.
test "each route keeps analysts apart" with scenarios {
  set_time_limit(5m)
  access_test.run(with_server, set_up_customer)
}

// This sends thousands of generated requests, and fails if one breaks a rule in state.stet, causes
// a panic or gets a 500.
test "no sequence of requests breaks a rule" (seed: request_search.Seed) with scenarios {
  set_time_limit(120s)
  request_search.run(with_server, seed, set_up_customer)
}
