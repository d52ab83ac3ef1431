// Single counts, asked one at a time: what's answered, what's a repeat, and what it costs.
import json
import server/scenarios { TestClient, anonymous, power_loss, start }
import ../columns { Definition }
import ../samples { patient, patients_json }
import ./helpers {
  add_analyst, ask, log_in_owner, new_key, put_patient, put_patients, refusal, set_up_six,
  set_up_table, spent, three_regions, using, with_server,
}

// With an epsilon of 10 the noise is almost always 0, and it is with the tests' seed.
test "a count is of the rows that the predicate selects now" with scenarios {
  with_server(() => {
    owner = set_up_table("10")
    ann = add_analyst(owner, "ann", "100")
    expect ask(ann, "age > 60").body
      == `{"key":"age >= 61","count":39,"epsilon":10.000,"repeated":false,"charged":10.000,"remaining":90.000}`
    expect ask(ann, `age > 60 and region = "north"`).int_at("count") == 19
    expect ask(ann, "true").int_at("count") == 100 and ask(ann, "smoker").int_at("count") == 0

    put_patients(owner, 100, 200)
    expect ask(ann, "age > 60").int_at("count") == 78
    _ = owner.post("/rows", `{"remove":["p99"]}`)
    expect ask(ann, "age > 60").int_at("count") == 77 and spent(ann) == "60.000"
  })
}

test "a repeat gets the same noise for free, in any words, from anyone and after a crash"
    with scenarios {
  with_server(() => {
    owner = set_up_table("0.001")
    (ann, bo) = (add_analyst(owner, "ann", "1"), add_analyst(owner, "bo", "0"))
    count = ask(ann, `age > 60 and region = "north"`).int_at("count")
    expect count != 19

    // None of these changes the rows.
    put_patients(owner, 0, 100)
    _ = owner.put("/table", patients_json)
    power_loss()
    start([])
    for analyst in [ann, bo] {
      again = ask(analyst, `region = 'north' and age >= 61 and not age <= 60`)
      expect again.int_at("count") == count and again.json_at("epsilon") == "0.001"
      expect again.json_at("repeated") == "true" and again.json_at("charged") == "0.000"
    }

    expect spent(ann) == "0.001" and spent(bo) == "0.000"
  })
}

// Expects `predicate` to be new and to cost 10, and returns its key and its count.
fn ask_new(analyst: TestClient, predicate: Str) -> (Text, Int) {
  reply = ask(analyst, predicate)
  expect reply.json_at("repeated") == "false" and reply.json_at("charged") == "10.000"
  (reply.text_at("key"), reply.int_at("count"))
}

// Expects `predicate` to be a free repeat, and returns its key and its count.
fn ask_again(analyst: TestClient, predicate: Str) -> (Text, Int) {
  reply = ask(analyst, predicate)
  expect reply.json_at("repeated") == "true" and reply.json_at("charged") == "0.000"
  (reply.text_at("key"), reply.int_at("count"))
}

test "a question that no row could pass is paid for once, like any other" with scenarios {
  with_server(() => {
    ann = add_analyst(set_up_six("10"), "ann", "30")
    expect ask_new(ann, "age > 200") == ("false", 0)
    expect ask_again(ann, "smoker and not smoker") == ("false", 0)
  })
}

test "a category's values may be asked for by position, and a boolean's may not" with scenarios {
  with_server(() => {
    ann = add_analyst(set_up_six("10"), "ann", "30")
    expect ask_new(ann, "region.position in (0, 2)") == (`not (region = "south")`, 4)
    expect ask_again(ann, `region != "south"`) == (`not (region = "south")`, 4)
    expect refusal(ask(ann, "smoker.position in (1)")) == "400 bad_predicate"
  })
}

test "a predicate may nest 100 deep" with scenarios {
  with_server(() => {
    ann = add_analyst(set_up_six("10"), "ann", "30")
    expect ask(ann, "(".repeat(101) + "smoker" + ")".repeat(101)).status() == 400
    expect ask_new(ann, "(".repeat(100) + "smoker" + ")".repeat(100)) == ("smoker = true", 3)
  })
}

test "a question is new again after a row is removed and put back as it was" with scenarios {
  with_server(() => {
    owner = set_up_six("10")
    ann = add_analyst(owner, "ann", "30")
    expect ask_new(ann, "true") == ("true", 6)
    expect owner.post("/rows", `{"remove":["p1"]}`).body == `{"version":3,"rows":5}`
    expect put_patient(owner, "p1", 10).body == `{"version":4,"rows":6}`
    expect ask_new(ann, "true") == ("true", 6)
  })
}

test "a definition that's refused changes neither the table nor what's a repeat" with scenarios {
  with_server(() => {
    owner = set_up_six("10")
    ann = add_analyst(owner, "ann", "30")
    expect ask_new(ann, "smoker") == ("smoker = true", 3)
    with_west = patients_json.replace("0.100", "5")
    expect refusal(owner.put("/table", with_west)) == "409 has_rows"
    expect ann.get("/table").body == three_regions("10.000")
    expect ask_again(ann, "smoker") == ("smoker = true", 3)
  })
}

test "a budget can be spent exactly, and only the owner can add to it" with scenarios {
  with_server(() => {
    owner = set_up_table("0.1")
    ann = add_analyst(owner, "ann", "0.3")
    expect ask(ann, "age > 60 or smoker").status() == 400 and ask(ann, "age >").status() == 400
    for age in 0..3 { expect ask(ann, "age = {age}").status() == 200 }
    expect ask(ann, "age = 3").text_at("error") == "over_budget"
    expect ask(ann, "age = 2").json_at("remaining") == "0.000"

    // Neither a new key nor a new version of the table brings a fresh budget.
    expect ask(using(new_key(owner, "ann"), "ann"), "age = 3").status() == 402
    put_patients(owner, 100, 101)
    expect ask(ann, "age = 2").status() == 402

    expect owner.put("/analysts/ann", `{"budget":0.299}`).text_at("error") == "already_spent"
    expect owner.put("/analysts/ann", `{"budget":0.399}`).json_at("remaining") == "0.099"
    expect ask(ann, "age = 3").status() == 402
    _ = owner.put("/analysts/ann", `{"budget":0.4}`)
    expect ask(ann, "age = 3").status() == 200 and spent(ann) == "0.400"
    expect ask(owner, "age = 3").status() == 401 and ask(anonymous(), "age = 3").status() == 401
  })
}

test "a reused idempotency key neither brings back an old count nor gets a free one"
    with scenarios {
  with_server(() => {
    owner = set_up_table("10")
    ann = add_analyst(owner, "ann", "100").with_header("idempotency-key", "always-the-same")
    expect ask(ann, "true").int_at("count") == 100
    expect ask(ann, "true").json_at("repeated") == "true"

    put_patients(owner, 100, 200)
    expect ask(ann, "true").int_at("count") == 200
    expect ask(ann, "age > 60").int_at("count") == 78 and spent(ann) == "30.000"
  })
}

type Step = ask(by_ann: Bool, formula: samples.Formula) | add_patient
type Steps = List<Step> where it.size <= 12

// The model knows nothing of keys. To it, a question is the possible rows that pass.
test "a question is free exactly when an equivalent one has been answered" (steps: Steps)
    with scenarios {
  with_server(() => {
    (owner, columns) = (log_in_owner(), samples.small().columns)
    _ = owner.put("/table", json.encode(Definition { columns, epsilon: 0.001 }))
    analysts = [add_analyst(owner, "ann", "0.004"), add_analyst(owner, "bo", "0.001")]
    var answered = Map<List<Bool>, Int>(), left = [4, 1]
    for number, step in steps {
      :ask(by_ann, formula) = step else {
        _ = owner.post(
          "/rows",
          json.object().object("put", json.object().put("p{number}", patient(1))).finish(),
        )
        answered.clear()
        continue
      }

      who = if by_ann { 0 } else { 1 }
      (reply, question) = (ask(analysts[who], formula.text()), formula.truth_table())
      if reply.status() == 400 {
        expect formula.has_alternatives(false) or formula.text().size > 8_000
      } else if answered.get(question) is some(count) {
        expect reply.int_at("count") == count and reply.json_at("repeated") == "true"
      } else if left[who] == 0 {
        expect reply.status() == 402
      } else {
        expect reply.json_at("repeated") == "false"
        answered[question] = reply.int_at("count")
        left[who] -= 1
      }

      expect analysts[who].get("/budget").json_at("remaining") == "0.00{left[who]}"
    }
  })
}
