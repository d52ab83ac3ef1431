// These tests run the real server on a simulated network, disk and clock.
import json
import runtime
import tasks
import server/access_test { Customer }
import server/request_search
import server/scenarios { TestClient, anonymous, checkpoint, power_loss, set_disk_fault, start }
import server/two_worlds { Worlds }
import ./samples { patients_json }
import ./scenes/helpers {
  add_analyst, ask, bill, break_down, by_age, by_region, by_region_and_band, by_smoker, counts_in,
  log_in_owner, new_key, of_cells, put_patient, put_patients, refusal, refused_breakdowns,
  refused_predicates, set_up_six, spent, times_counted, using, with_field, with_min_size,
  with_server,
}

// Defines a table of one category, with a row for each of the values at `rows`.
fn set_up_category(name: Str, labels: List<Text>, rows: [Int]) -> TestClient {
  owner = log_in_owner()
  definition = "\{\"epsilon\":10,\"columns\":[{samples.category(name, labels)}]}"
  expect owner.put("/table", definition).status() == 200
  var put = json.object()
  for at in rows {
    put = put.object("p{at}", json.object().put(name, labels[at]))
  }

  expect owner.post("/rows", json.object().object("put", put).finish()).status() == 200
  owner
}

fn diagnoses() -> List<Text> {
  List.filled_by(1_000, at => {
    kind = if at % 4 == 0 { "malignant neoplasm" } else { "chronic disease" }
    "D{at.zero_pad(3)} {kind} of some organ"
  })
}

// Cases 4 and 5 of the ticket for five faults.
test "a search of a large category is answered, alone and in a breakdown" with scenarios {
  with_server(() => {
    owner = set_up_category("diagnosis", diagnoses(), List.filled_by(12, at => at))
    ann = add_analyst(owner, "ann", "30")
    first = ask(ann, `diagnosis contains "neoplasm"`)
    expect first.int_at("count") == 3 and bill(first) == "10.000, leaving 20.000"
    for _ in 0..2 {
      for predicate in [`not diagnosis contains "chronic"`, first.text_at("key")] {
        again = ask(ann, predicate)
        expect again.text_at("key") == first.text_at("key") and again.int_at("count") == 3
        expect bill(again) == "0.000, leaving 20.000"
      }

      start([])
    }

    kinds = break_down(
      ann,
      `{"by":[{"groups":["diagnosis contains 'neoplasm'","diagnosis contains 'chronic'"]}]}`,
    )
    expect counts_in(kinds) == "3 9" and of_cells(kinds, "repeated") == ["true", "false"]
    expect bill(kinds) == "10.000, leaving 10.000"
    neoplasms =
      break_down(ann, `{"predicate":"diagnosis contains 'neoplasm'","by":[{"column":"diagnosis"}]}`)
    expect counts_in(neoplasms) == "1 1 1" + " 0".repeat(247)
    expect bill(neoplasms) == "10.000, leaving 0.000"
  })
}

// That ticket's case 6.
test "a comparison is answered on the longest values that a category may have" with scenarios {
  with_server(() => {
    codes = List.filled_by(1_000, at => at.zero_pad(3) + `"`.repeat(61))
    ann = add_analyst(set_up_category("code", codes, [0, 499, 500]), "ann", "20")
    first = ask(ann, `code < "500"`)
    again = ask(ann, first.text_at("key"))
    expect first.int_at("count") == 2 and again.int_at("count") == 2
    expect bill(again) == "0.000, leaving 10.000"
    other = ask(ann, `code < "499"`)
    expect other.text_at("key") != first.text_at("key") and other.int_at("count") == 1
    expect bill(other) == "10.000, leaving 0.000"
  })
}

// That ticket's case 7. Earlier releases stored this question's answer under this key.
test "a key that has room to name its values still does" with scenarios {
  with_server(() => {
    ann = add_analyst(set_up_category("diagnosis", diagnoses(), [0]), "ann", "10")
    expect ask(ann, `diagnosis starts_with "D0"`).text_at("key")
      == "diagnosis in ({diagnoses()[..100].map(label => json.quote(label)).join(", ")})"
  })
}

// Each of its 100 cells has a key of 7,900 bytes, so twenty of these take just the room that an
// analyst has.
fn bulky_breakdown(number: Int) -> Text {
  listed = List.filled_by(984, at => "{100_000 + 2_000 * number + 2 * at}")
  predicate = json.quote("n in ({listed.join(", ")}, 1000000)")
  with_field(`{"by":[{"column":"age"}]}`, "predicate", predicate)
}

fn define_bulky(owner: TestClient, max_n: Int) {
  columns = [("age", 100, 199), ("n", 0, max_n)].map(((name, min, max)) => {
    json.object().put("type", "integer").put("name", name).put("min", min).put("max", max).finish()
  })

  expect owner.put("/table", "\{\"epsilon\":1,\"columns\":[{columns.join(",")}]}").status() == 200
}

test "an analyst who has used their room gets only repeats, and takes none from others"
    with scenarios {
  with_server(() => {
    owner = log_in_owner()
    define_bulky(owner, 9_999_999)
    (ann, bo) = (add_analyst(owner, "ann", "99"), add_analyst(owner, "bo", "9"))
    first = break_down(ann, bulky_breakdown(0))
    expect first.text_at("cells.0.key").size == 7_900
    for number in 1..19 {
      expect break_down(ann, bulky_breakdown(number)).status() == 200
    }

    // There's room for just one of these, and the others' rows aren't counted.
    since = checkpoint()
    raced = tasks.map_index(3, at => break_down(ann, bulky_breakdown(19 + at)).status())
    expect raced.sorted() == [200, 507, 507]
    expect refusal(ask(ann, "true")) == "507 over_quota" and times_counted(since) == 1

    count = ask(bo, "true").int_at("count")
    power_loss()
    start([])
    expect ask(ann, "true").int_at("count") == count
    expect counts_in(break_down(ann, bulky_breakdown(0))) == counts_in(first)
    expect refusal(break_down(ann, by_age)) == "507 over_quota"

    // Answers to an old version still take their room.
    define_bulky(owner, 9_999_998)
    expect refusal(ask(ann, "true")) == "507 over_quota" and spent(ann) == "20.000"
    _ = owner.put("/analysts/ann", `{"budget":20}`)
    expect refusal(ask(ann, "true")) == "402 over_budget"
  })
}

test "while memory is short, repeats are answered, and nothing new is counted or charged for"
    with scenarios {
  with_server(() => {
    ann = add_analyst(set_up_six("10"), "ann", "100")
    first = break_down(ann, by_region)
    since = checkpoint()
    runtime.simulate_memory_shortage(true)
    expect refusal(ask(ann, "smoker")) == "507 full"
    expect refusal(break_down(ann, by_smoker)) == "507 full"
    expect counts_in(break_down(ann, by_region)) == counts_in(first)
    expect times_counted(since) == 0 and spent(ann) == "10.000"
  })
}

// In one world, the owner adds a patient of 70. In the other they add that one and then forty
// children, one at a time. So the size and the version differ, as do most counts, but none that
// leaves out the children.
fn add_secret_patients(edit worlds: Worlds, owner: TestClient, analysts: [TestClient]) {
  _ = worlds.secretly_either(
    owner,
    analysts + [anonymous()],
    () => put_patient(owner, "old", 70),
    () => {
      for n in 0..40 { _ = put_patient(owner, "child{n}", n % 18) }
      put_patient(owner, "old", 70)
    },
  )

  _ = owner.post("/rows", "\{}")  // This tells the owner the size and the version.
}

test "an analyst with no budget can't tell two tables apart" with scenarios {
  two_worlds.run(with_server, worlds => {
    owner = log_in_owner()
    _ = owner.put("/table", patients_json)
    bo = add_analyst(owner, "bo", "0")
    add_secret_patients(edit worlds, owner, [bo])
    for predicate in ["true", "false", "age < 18", "age = 70"] {
      expect ask(bo, predicate).status() == 402
    }

    for predicate in refused_predicates { expect ask(bo, predicate).status() == 400 }
    for body in [by_age, by_region_and_band, with_min_size(by_age, "2")] {
      expect break_down(bo, body).status() == 402
    }

    for (body, _) in refused_breakdowns { expect break_down(bo, body).status() == 400 }
  })
}

// Both worlds draw the same noise, so these questions have the same noisy counts. Others wouldn't.
test "an analyst can only tell two tables apart by a noisy count" with scenarios {
  two_worlds.run(
    with_server,
    worlds => {
      owner = log_in_owner()
      _ = owner.put("/table", patients_json)
      (ann, bo) = (add_analyst(owner, "ann", "0.4"), add_analyst(owner, "bo", "0"))
      expect ask(ann, "true").status() == 200
      add_secret_patients(edit worlds, owner, [ann, bo])
      adults =
        `{"predicate":"age >= 18","by":[{"column":"age","cuts":[18,65]},{"column":"smoker"}]}`
      for analyst in [ann, bo] {
        expect ask(analyst, "age > 60").status() == 200 and ask(analyst, "smoker").status() == 200
        expect break_down(analyst, adults).status() == 200
        expect break_down(analyst, with_min_size(adults, "1")).status() == 200
        expect break_down(analyst, by_age).status() == 402
        expect ask(analyst, "true").status() == 402
        for predicate in refused_predicates { expect ask(analyst, predicate).status() == 400 }
      }

      _ = owner.put("/analysts/ann", `{"budget":1}`)
      set_disk_fault(:full)
      expect ask(ann, "age < 18").status() == 507 and break_down(ann, by_age).status() == 507
      set_disk_fault(:ok)
    },
    except: ["POST /counts", "POST /breakdowns"],
  )
}

// An analyst with two keys, one of which the owner may revoke.
fn set_up_customer(name: Str) -> Customer {
  owner = log_in_owner()
  for epsilon in ["0.200", "0.100"] {
    _ = owner.put("/table", patients_json.replace("0.100", epsilon))
  }

  put_patients(owner, 0, 2)
  _ = owner.post("/rows", `{"remove":["p0"]}`)
  analyst = add_analyst(owner, name, "0.3")
  _ = ask(analyst, "age > 60")
  _ = break_down(
    analyst,
    `{"predicate":"age > 5","by":[{"column":"age","cuts":[18]},{"groups":["smoker","not smoker"]}]}`,
  )
  _ = break_down(analyst, with_min_size(`{"by":[{"groups":["age > 60"]}]}`, "2"))
  spare = new_key(owner, name)
  Customer {
    people: [analyst],
    staff: [owner],
    staff_only: ["/analysts/*", "PUT /table", "POST /rows", "POST /logout", "POST /password"],
    leavers: [
      (
        using(spare, "{name}-spare"),
        owner.new_request("DELETE", "/analysts/{name}/keys/{spare.text_at("id")}", ""),
      ),
    ],
  }
}

// This finds each route by itself, and fails if one analyst can see or change what's another's.
test "each route keeps analysts apart" with scenarios {
  set_time_limit(5m)
  access_test.run(with_server, set_up_customer)
}

// This sends thousands of generated requests, and fails if one breaks a rule in state.stet, causes
// a panic or gets a 500.
test "no sequence of requests breaks a rule" (seed: request_search.Seed) with scenarios {
  set_time_limit(120s)
  request_search.run(with_server, seed, set_up_customer)
}
