// These tests run the real server on a simulated network, disk and clock.
import json
import runtime
import tasks
import server/access_test { Customer }
import server/request_search
import server/scenarios {
  Reply, TestClient, anonymous, checkpoint, kill, power_loss, set_disk_fault, start,
}
import server/two_worlds { Worlds }
import ./columns { Definition }
import ./samples { patients_json }
import ./scenes/helpers {
  add_analyst, ask, bill, break_down, by_age, by_region, by_region_and_band, by_smoker, counts_in,
  log_in_owner, new_key, of_cells, put_patient, put_patients, refusal, refused_breakdowns,
  refused_predicates, set_up_six, set_up_table, spent, three_regions, times_counted, using,
  with_field, with_min_size, with_server,
}

// These are the ticket's cases 1 to 3, 5 and 6.
test "a breakdown costs one epsilon, and shares its answers with single counts" with scenarios {
  with_server(() => {
    owner = set_up_six("10")
    (ann, bo) = (add_analyst(owner, "ann", "30"), add_analyst(owner, "bo", "10"))

    single = ask(ann, `region = "north" and age > 64`)
    expect single.int_at("count") == 1 and bill(single) == "10.000, leaving 20.000"
    first = break_down(ann, by_region_and_band)
    expect counts_in(first) == "1 2 1 0 0 2 0 0 0" and bill(first) == "10.000, leaving 10.000"
    expect first.json_at("cells.0.groups") == `["region = \"north\"","age <= 17"]`
    expect first.text_at("cells.0.key") == `age <= 17 and region = "north"`
    expect of_cells(first, "repeated") == List.filled_by(9, at => "{at == 2}")

    alone = ask(bo, `age > 64 and region = "south"`)
    expect alone.int_at("count") == 2 and alone.json_at("repeated") == "true"
    expect bill(alone) == "0.000, leaving 10.000"
    turned = break_down(bo, `{"by":[{"groups":["age > 64","age < 18"]},{"column":"region"}]}`)
    expect counts_in(turned) == "1 2 0 1 0 0" and bill(turned) == "0.000, leaving 10.000"
    expect turned.json_at("cells.0.groups") == `["age >= 65","region = \"north\""]`
    expect not of_cells(turned, "repeated").has("false")

    smokers =
      break_down(bo, `{"predicate":"smoker and age >= 18","by":[{"column":"age","cuts":[18,65]}]}`)
    expect of_cells(smokers, "key")
      == [`"age >= 18 and age <= 64 and smoker = true"`, `"age >= 65 and smoker = true"`]
    expect counts_in(smokers) == "1 2" and bill(smokers) == "10.000, leaving 0.000"
    expect break_down(bo, `{"predicate":"age > 200","by":[{"column":"region"}]}`).body
      == `{"cells":[],"charged":0.000,"remaining":0.000}`
    expect refusal(break_down(bo, by_smoker)) == "402 over_budget"
    smoking = ask(ann, "smoker")
    expect smoking.int_at("count") == 3 and bill(smoking) == "10.000, leaving 0.000"
    expect break_down(bo, by_smoker).body == ask(bo, "not smoker").body
    expect refusal(break_down(bo, by_smoker)) == "402 over_budget"

    _ = owner.put("/table", three_regions("5"))
    _ = owner.put("/analysts/ann", `{"budget":35}`)

    // Three patients don't smoke, and the tests' seed adds a noise of 1 to that.
    mixed = break_down(ann, by_smoker)
    expect mixed.body
      == `{"cells":[`
        + `{"groups":["smoker = false"],"key":"smoker = false","count":4,"epsilon":5.000,"repeated":false},`
        + `{"groups":["smoker = true"],"key":"smoker = true","count":3,"epsilon":10.000,"repeated":true}`
        + `],"charged":5.000,"remaining":0.000}`
    expect break_down(bo, by_smoker).body
      == mixed.body
        .replace(`"repeated":false`, `"repeated":true`)
        .replace(`"charged":5`, `"charged":0`)

    kill()
    start([])
    again = break_down(ann, by_region_and_band)
    expect counts_in(again) == counts_in(first) and bill(again) == "0.000, leaving 0.000"
    expect not of_cells(again, "repeated").has("false")
    _ = put_patient(owner, "p1", 11)
    expect refusal(break_down(ann, by_region_and_band)) == "402 over_budget"
    _ = owner.put("/analysts/ann", `{"budget":40}`)
    renewed = break_down(ann, by_region_and_band)
    expect of_cells(renewed, "repeated") == List.filled(9, "false")
    expect of_cells(renewed, "epsilon") == List.filled(9, "5.000")
    expect bill(renewed) == "5.000, leaving 0.000"
  })
}

test "a breakdown that's refused costs nothing, and is refused whatever the budget" with scenarios {
  budget = each("0", "10")
  with_server(() => {
    owner = set_up_six("10")
    (ann, since) = (add_analyst(owner, "ann", budget), checkpoint())
    for (body, code) in refused_breakdowns { expect refusal(break_down(ann, body)) == "400 {code}" }
    for predicate in refused_predicates {
      (quoted, alone) = (json.quote(predicate), ask(ann, predicate).body)
      expect break_down(ann, "\{\"predicate\":{quoted},\"by\":[\{\"column\":\"age\"}]}").body
        == alone
      expect break_down(ann, "\{\"by\":[\{\"groups\":[{quoted}]}]}").body == alone
    }

    overlapping = `{"by":[{"column":"region"},{"groups":["age > 64","false","smoker"]}]}`
    expect break_down(ann, overlapping).text_at("message")
      == "a possible row passes groups 1 and 3 of axis 2: `age >= 65` and `smoker = true`"
    expect not since.was_logged("smoker")
    expect break_down(owner, by_region).status() == 401
    expect break_down(anonymous(), by_region).status() == 401
    expect spent(ann) == "0.000" and times_counted(since) == 0
  })
}

type CellStep =
  | break_down(by_ann: Bool, small: samples.SmallBreakdown, min_size: NearNoise?)
  | add_patient

type NearNoise = Int where 1 <= it <= 1_000
type CellSteps = List<CellStep> where it.size <= 8

// To this model too, a question is just the possible rows that pass. The noise is large, so a
// second draw would show.
test "a breakdown costs one epsilon exactly when one of its cells is new" (steps: CellSteps)
    with scenarios {
  with_server(() => {
    (owner, columns) = (log_in_owner(), samples.small().columns)
    _ = owner.put("/table", json.encode(Definition { columns, epsilon: 0.001 }))
    analysts = [add_analyst(owner, "ann", "0.004"), add_analyst(owner, "bo", "0.001")]
    var answered = Map<List<Bool>, Int>(), left = [4, 1]
    for number, step in steps {
      :break_down(by_ann, small, min_size) = step else {
        _ = put_patient(owner, "p{number}", 1)
        answered.clear()
        continue
      }

      who = if by_ann { 0 } else { 1 }
      body = if min_size is some(size) {
        with_min_size(small.json(), "{size}")
      } else {
        small.json()
      }

      reply = break_down(analysts[who], body)
      questions = small.cells().map(cell => samples.Formula.all(cell).truth_table())
      cost = if questions.all(question => answered.has(question)) { 0 } else { 1 }
      if reply.status() == 400 {
        expect small.overlaps() or small.has_alternatives() or small.asked() is none
      } else if cost > left[who] {
        expect reply.status() == 402
      } else {
        left[who] -= cost
        expect bill(reply) == "0.00{cost}, leaving 0.00{left[who]}"

        // Only a reply without `min_size` has every cell, and by now they're all free.
        whole = if min_size is none { reply } else { break_down(analysts[1 - who], small.json()) }
        kept = List
          .filled_by(questions.size, at => at)
          .filter(at => min_size is not some(size) or whole.int_at("cells.{at}.count") >= size)
        expect of_cells(reply, "repeated") == kept.map(at => "{answered.has(questions[at])}")
        expect of_cells(reply, "count") == kept.map(at => whole.json_at("cells.{at}.count"))
        expect json.parse(reply.body).at("omitted").opt_int()
          == min_size.map(_ => questions.size - kept.size)
        for at, question in questions {
          count = whole.int_at("cells.{at}.count")
          expect answered.get_or_insert(question, count) == count
          if at % 10 == 0 {
            expect ask(analysts[1 - who], whole.text_at("cells.{at}.key")).int_at("count") == count
          }
        }
      }

      expect analysts[who].get("/budget").json_at("remaining") == "0.00{left[who]}"
    }
  })
}

fn shown(reply: Reply) -> Text { "[{counts_in(reply)}], omitting {reply.int_at("omitted")}" }

// These are cases 1 to 5 of the ticket for `min_size`.
test "min_size omits the small cells, and says how many there were" with scenarios {
  with_server(() => {
    owner = set_up_six("10")
    (ann, bo) = (add_analyst(owner, "ann", "20"), add_analyst(owner, "bo", "0"))
    whole = break_down(ann, by_region_and_band)
    expect counts_in(whole) == "1 2 1 0 0 2 0 0 0" and not whole.contains("omitted")
    expect bill(whole) == "10.000, leaving 10.000"

    for two in ["2", "2.0"] {
      expect break_down(bo, with_min_size(by_region_and_band, two)).body
        == `{"cells":[{"groups":["region = \"north\"","age >= 18 and age <= 64"],`
          + `"key":"age >= 18 and age <= 64 and region = \"north\"",`
          + `"count":2,"epsilon":10.000,"repeated":true},`
          + `{"groups":["region = \"south\"","age >= 65"],"key":"age >= 65 and region = \"south\"",`
          + `"count":2,"epsilon":10.000,"repeated":true}`
          + `],"omitted":7,"charged":0.000,"remaining":0.000}`
    }

    nonempty = with_min_size(by_region_and_band, "1")
    expect shown(break_down(bo, nonempty)) == "[1 2 1 2], omitting 5"
    for too_high in ["3", "1000000000"] {
      reply = break_down(bo, with_min_size(by_region_and_band, too_high))
      expect reply.status() == 200 and shown(reply) == "[], omitting 9"
    }

    for (predicate, expected) in [
      ("age >= 18", "[2 1 2], omitting 3"),
      (`region = "north"`, "[1 2 1], omitting 0"),
      ("age > 200", "[], omitting 0"),
    ] {
      reply = break_down(bo, with_field(nonempty, "predicate", json.quote(predicate)))
      expect shown(reply) == expected and bill(reply) == "0.000, leaving 0.000"
    }

    smokers = `{"predicate":"smoker","by":[{"column":"region"}],"min_size":2}`
    expect refusal(break_down(bo, smokers)) == "402 over_budget"
    paid = break_down(ann, smokers)
    expect shown(paid) == "[2], omitting 2" and bill(paid) == "10.000, leaving 0.000"
    expect paid.text_at("cells.0.key") == `region = "south" and smoker = true`
    expect of_cells(paid, "repeated") == ["false"]
  })
}

// That ticket's case 6, and some more.
test "a bad min_size costs nothing, and a good one changes no refusal" with scenarios {
  budget = each("0", "10")
  with_server(() => {
    (ann, since) = (add_analyst(set_up_six("10"), "ann", budget), checkpoint())
    for number in ["0", "-1", "2.5", "1000000001", "1e30", "1e-30", "1e99999999999999999999"] {
      reply = break_down(ann, with_min_size(by_region_and_band, number))
      expect refusal(reply) == "400 bad_breakdown"
      expect reply.text_at("message").contains("1 to 1,000,000,000")
    }

    for other in [`"2"`, "true", "null", "[2]", `{}`] {
      expect refusal(break_down(ann, with_min_size(by_region_and_band, other))) == "400 bad_request"
    }

    too_many = break_down(ann, `{"by":[{"column":"age"},{"column":"age"}],"min_size":5}`)
    expect refusal(too_many) == "400 bad_breakdown" and too_many.contains("14641 cells")
    for (body, _) in refused_breakdowns {
      if body == `{}` { continue }  // It has no field for this one to follow.
      expect break_down(ann, with_min_size(body, "5")).body == break_down(ann, body).body
    }

    expect refusal(ann.post("/counts", `{"predicate":"true","min_size":2}`)) == "400 unknown_name"
    expect spent(ann) == "0.000" and times_counted(since) == 0
  })
}

test "a new cell that's omitted is still paid for and stored" with scenarios {
  with_server(() => {
    owner = set_up_six("10")
    (ann, bo) = (add_analyst(owner, "ann", "20"), add_analyst(owner, "bo", "0"))
    expect ask(ann, "region = 'north'").int_at("count") == 4
    expect refusal(break_down(bo, with_min_size(by_region, "3"))) == "402 over_budget"
    reply = break_down(ann, with_min_size(by_region, "3"))
    expect shown(reply) == "[4], omitting 2" and of_cells(reply, "repeated") == ["true"]
    expect bill(reply) == "10.000, leaving 0.000"

    power_loss()
    start([])
    expect counts_in(break_down(bo, by_region)) == "4 2 0" and spent(ann) == "20.000"
  })
}

fn cells_in(reply: Reply) -> List<Text> {
  json.parse(reply.body).at("cells").items().map(cell => cell.json())
}

// The noise is large, so many cells with no rows get a high count, and some with rows a low one.
test "min_size goes by the noisy counts, so varying it tells an analyst nothing more"
    with scenarios {
  with_server(() => {
    owner = set_up_table("0.1")
    (ann, bo) = (add_analyst(owner, "ann", "0.1"), add_analyst(owner, "bo", "0"))
    first = break_down(ann, with_min_size(by_age, "1"))
    whole = break_down(bo, by_age)
    (cells, counts) = (cells_in(whole), List.filled_by(121, at => whole.int_at("cells.{at}.count")))
    expect counts[..100].any(count => count < 0) and counts[100..].any(count => count > 1)

    for min_size in 1..=(counts.max() else 0) + 1 {
      reply = break_down(bo, with_min_size(by_age, "{min_size}"))
      kept = List.filled_by(121, at => at).filter(at => counts[at] >= min_size)
      expect cells_in(reply) == kept.map(at => cells[at])
      expect reply.int_at("omitted") == 121 - kept.size
      if min_size == 1 { expect shown(first) == shown(reply) }
    }
  })
}

// The noise is large, so a second draw would show.
test "analysts who send different min_sizes at the same moment share the cells and one charge"
    with scenarios {
  with_server(() => {
    owner = set_up_six("0.001")
    analysts = ["ann", "bo", "cy"].map(name => add_analyst(owner, name, "1"))
    bodies = ["1", "500", "1000000000"].map(size => with_min_size(by_region_and_band, size))
    replies =
      simulate(only: [], () => tasks.map_index(3, at => break_down(analysts[at], bodies[at])))
    for at, reply in replies {
      expect shown(reply) == shown(break_down(analysts[0], bodies[at]))
      expect reply.json_at("charged") == spent(analysts[at])
    }

    expect analysts.map(analyst => spent(analyst)).sorted() == ["0.000", "0.000", "0.001"]
  })
}

// Defines a table of one category, with a row for each of the values at `rows`.
fn set_up_category(name: Str, labels: List<Text>, rows: [Int]) -> TestClient {
  owner = log_in_owner()
  definition = "\{\"epsilon\":10,\"columns\":[{samples.category(name, labels)}]}"
  expect owner.put("/table", definition).status() == 200
  var put = json.object()
  for at in rows {
    put = put.object("p{at}", json.object().put(name, labels[at]))
  }

  expect owner.post("/rows", json.object().object("put", put).finish()).status() == 200
  owner
}

fn diagnoses() -> List<Text> {
  List.filled_by(1_000, at => {
    kind = if at % 4 == 0 { "malignant neoplasm" } else { "chronic disease" }
    "D{at.zero_pad(3)} {kind} of some organ"
  })
}

// Cases 4 and 5 of the ticket for five faults.
test "a search of a large category is answered, alone and in a breakdown" with scenarios {
  with_server(() => {
    owner = set_up_category("diagnosis", diagnoses(), List.filled_by(12, at => at))
    ann = add_analyst(owner, "ann", "30")
    first = ask(ann, `diagnosis contains "neoplasm"`)
    expect first.int_at("count") == 3 and bill(first) == "10.000, leaving 20.000"
    for _ in 0..2 {
      for predicate in [`not diagnosis contains "chronic"`, first.text_at("key")] {
        again = ask(ann, predicate)
        expect again.text_at("key") == first.text_at("key") and again.int_at("count") == 3
        expect bill(again) == "0.000, leaving 20.000"
      }

      start([])
    }

    kinds = break_down(
      ann,
      `{"by":[{"groups":["diagnosis contains 'neoplasm'","diagnosis contains 'chronic'"]}]}`,
    )
    expect counts_in(kinds) == "3 9" and of_cells(kinds, "repeated") == ["true", "false"]
    expect bill(kinds) == "10.000, leaving 10.000"
    neoplasms =
      break_down(ann, `{"predicate":"diagnosis contains 'neoplasm'","by":[{"column":"diagnosis"}]}`)
    expect counts_in(neoplasms) == "1 1 1" + " 0".repeat(247)
    expect bill(neoplasms) == "10.000, leaving 0.000"
  })
}

// That ticket's case 6.
test "a comparison is answered on the longest values that a category may have" with scenarios {
  with_server(() => {
    codes = List.filled_by(1_000, at => at.zero_pad(3) + `"`.repeat(61))
    ann = add_analyst(set_up_category("code", codes, [0, 499, 500]), "ann", "20")
    first = ask(ann, `code < "500"`)
    again = ask(ann, first.text_at("key"))
    expect first.int_at("count") == 2 and again.int_at("count") == 2
    expect bill(again) == "0.000, leaving 10.000"
    other = ask(ann, `code < "499"`)
    expect other.text_at("key") != first.text_at("key") and other.int_at("count") == 1
    expect bill(other) == "10.000, leaving 0.000"
  })
}

// That ticket's case 7. Earlier releases stored this question's answer under this key.
test "a key that has room to name its values still does" with scenarios {
  with_server(() => {
    ann = add_analyst(set_up_category("diagnosis", diagnoses(), [0]), "ann", "10")
    expect ask(ann, `diagnosis starts_with "D0"`).text_at("key")
      == "diagnosis in ({diagnoses()[..100].map(label => json.quote(label)).join(", ")})"
  })
}

// Each of its 100 cells has a key of 7,900 bytes, so twenty of these take just the room that an
// analyst has.
fn bulky_breakdown(number: Int) -> Text {
  listed = List.filled_by(984, at => "{100_000 + 2_000 * number + 2 * at}")
  predicate = json.quote("n in ({listed.join(", ")}, 1000000)")
  with_field(`{"by":[{"column":"age"}]}`, "predicate", predicate)
}

fn define_bulky(owner: TestClient, max_n: Int) {
  columns = [("age", 100, 199), ("n", 0, max_n)].map(((name, min, max)) => {
    json.object().put("type", "integer").put("name", name).put("min", min).put("max", max).finish()
  })

  expect owner.put("/table", "\{\"epsilon\":1,\"columns\":[{columns.join(",")}]}").status() == 200
}

test "an analyst who has used their room gets only repeats, and takes none from others"
    with scenarios {
  with_server(() => {
    owner = log_in_owner()
    define_bulky(owner, 9_999_999)
    (ann, bo) = (add_analyst(owner, "ann", "99"), add_analyst(owner, "bo", "9"))
    first = break_down(ann, bulky_breakdown(0))
    expect first.text_at("cells.0.key").size == 7_900
    for number in 1..19 {
      expect break_down(ann, bulky_breakdown(number)).status() == 200
    }

    // There's room for just one of these, and the others' rows aren't counted.
    since = checkpoint()
    raced = tasks.map_index(3, at => break_down(ann, bulky_breakdown(19 + at)).status())
    expect raced.sorted() == [200, 507, 507]
    expect refusal(ask(ann, "true")) == "507 over_quota" and times_counted(since) == 1

    count = ask(bo, "true").int_at("count")
    power_loss()
    start([])
    expect ask(ann, "true").int_at("count") == count
    expect counts_in(break_down(ann, bulky_breakdown(0))) == counts_in(first)
    expect refusal(break_down(ann, by_age)) == "507 over_quota"

    // Answers to an old version still take their room.
    define_bulky(owner, 9_999_998)
    expect refusal(ask(ann, "true")) == "507 over_quota" and spent(ann) == "20.000"
    _ = owner.put("/analysts/ann", `{"budget":20}`)
    expect refusal(ask(ann, "true")) == "402 over_budget"
  })
}

test "while memory is short, repeats are answered, and nothing new is counted or charged for"
    with scenarios {
  with_server(() => {
    ann = add_analyst(set_up_six("10"), "ann", "100")
    first = break_down(ann, by_region)
    since = checkpoint()
    runtime.simulate_memory_shortage(true)
    expect refusal(ask(ann, "smoker")) == "507 full"
    expect refusal(break_down(ann, by_smoker)) == "507 full"
    expect counts_in(break_down(ann, by_region)) == counts_in(first)
    expect times_counted(since) == 0 and spent(ann) == "10.000"
  })
}

// In one world, the owner adds a patient of 70. In the other they add that one and then forty
// children, one at a time. So the size and the version differ, as do most counts, but none that
// leaves out the children.
fn add_secret_patients(edit worlds: Worlds, owner: TestClient, analysts: [TestClient]) {
  _ = worlds.secretly_either(
    owner,
    analysts + [anonymous()],
    () => put_patient(owner, "old", 70),
    () => {
      for n in 0..40 { _ = put_patient(owner, "child{n}", n % 18) }
      put_patient(owner, "old", 70)
    },
  )

  _ = owner.post("/rows", "\{}")  // This tells the owner the size and the version.
}

test "an analyst with no budget can't tell two tables apart" with scenarios {
  two_worlds.run(with_server, worlds => {
    owner = log_in_owner()
    _ = owner.put("/table", patients_json)
    bo = add_analyst(owner, "bo", "0")
    add_secret_patients(edit worlds, owner, [bo])
    for predicate in ["true", "false", "age < 18", "age = 70"] {
      expect ask(bo, predicate).status() == 402
    }

    for predicate in refused_predicates { expect ask(bo, predicate).status() == 400 }
    for body in [by_age, by_region_and_band, with_min_size(by_age, "2")] {
      expect break_down(bo, body).status() == 402
    }

    for (body, _) in refused_breakdowns { expect break_down(bo, body).status() == 400 }
  })
}

// Both worlds draw the same noise, so these questions have the same noisy counts. Others wouldn't.
test "an analyst can only tell two tables apart by a noisy count" with scenarios {
  two_worlds.run(
    with_server,
    worlds => {
      owner = log_in_owner()
      _ = owner.put("/table", patients_json)
      (ann, bo) = (add_analyst(owner, "ann", "0.4"), add_analyst(owner, "bo", "0"))
      expect ask(ann, "true").status() == 200
      add_secret_patients(edit worlds, owner, [ann, bo])
      adults =
        `{"predicate":"age >= 18","by":[{"column":"age","cuts":[18,65]},{"column":"smoker"}]}`
      for analyst in [ann, bo] {
        expect ask(analyst, "age > 60").status() == 200 and ask(analyst, "smoker").status() == 200
        expect break_down(analyst, adults).status() == 200
        expect break_down(analyst, with_min_size(adults, "1")).status() == 200
        expect break_down(analyst, by_age).status() == 402
        expect ask(analyst, "true").status() == 402
        for predicate in refused_predicates { expect ask(analyst, predicate).status() == 400 }
      }

      _ = owner.put("/analysts/ann", `{"budget":1}`)
      set_disk_fault(:full)
      expect ask(ann, "age < 18").status() == 507 and break_down(ann, by_age).status() == 507
      set_disk_fault(:ok)
    },
    except: ["POST /counts", "POST /breakdowns"],
  )
}

// An analyst with two keys, one of which the owner may revoke.
fn set_up_customer(name: Str) -> Customer {
  owner = log_in_owner()
  for epsilon in ["0.200", "0.100"] {
    _ = owner.put("/table", patients_json.replace("0.100", epsilon))
  }

  put_patients(owner, 0, 2)
  _ = owner.post("/rows", `{"remove":["p0"]}`)
  analyst = add_analyst(owner, name, "0.3")
  _ = ask(analyst, "age > 60")
  _ = break_down(
    analyst,
    `{"predicate":"age > 5","by":[{"column":"age","cuts":[18]},{"groups":["smoker","not smoker"]}]}`,
  )
  _ = break_down(analyst, with_min_size(`{"by":[{"groups":["age > 60"]}]}`, "2"))
  spare = new_key(owner, name)
  Customer {
    people: [analyst],
    staff: [owner],
    staff_only: ["/analysts/*", "PUT /table", "POST /rows", "POST /logout", "POST /password"],
    leavers: [
      (
        using(spare, "{name}-spare"),
        owner.new_request("DELETE", "/analysts/{name}/keys/{spare.text_at("id")}", ""),
      ),
    ],
  }
}

// This finds each route by itself, and fails if one analyst can see or change what's another's.
test "each route keeps analysts apart" with scenarios {
  set_time_limit(5m)
  access_test.run(with_server, set_up_customer)
}

// This sends thousands of generated requests, and fails if one breaks a rule in state.stet, causes
// a panic or gets a 500.
test "no sequence of requests breaks a rule" (seed: request_search.Seed) with scenarios {
  set_time_limit(120s)
  request_search.run(with_server, seed, set_up_customer)
}
