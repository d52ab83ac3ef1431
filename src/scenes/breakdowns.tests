// Breakdowns, asked one at a time: their cells, their price, and which are refused.
import json
import server/scenarios { anonymous, checkpoint, kill, start }
import ../columns { Definition }
import ../samples
import ./helpers {
  add_analyst, ask, bill, break_down, by_region, by_region_and_band, by_smoker, counts_in,
  log_in_owner, of_cells, put_patient, refusal, refused_breakdowns, refused_predicates, set_up_six,
  spent, three_regions, times_counted, with_min_size, with_server,
}

test "a breakdown costs one epsilon, and repeats a cell that was asked alone" with scenarios {
  with_server(() => {
    ann = add_analyst(set_up_six("10"), "ann", "30")
    single = ask(ann, `region = "north" and age > 64`)
    expect single.int_at("count") == 1 and bill(single) == "10.000, leaving 20.000"

    first = break_down(ann, by_region_and_band)
    expect counts_in(first) == "1 2 1 0 0 2 0 0 0" and bill(first) == "10.000, leaving 10.000"
    expect first.json_at("cells.0.groups") == `["region = \"north\"","age <= 17"]`
    expect first.text_at("cells.0.key") == `age <= 17 and region = "north"`
    expect of_cells(first, "repeated") == List.filled_by(9, at => "{at == 2}")
  })
}

test "a stored cell is free to another analyst, alone or in another breakdown" with scenarios {
  with_server(() => {
    owner = set_up_six("10")
    (ann, bo) = (add_analyst(owner, "ann", "10"), add_analyst(owner, "bo", "10"))
    expect break_down(ann, by_region_and_band).status() == 200

    alone = ask(bo, `age > 64 and region = "south"`)
    expect alone.int_at("count") == 2 and alone.json_at("repeated") == "true"
    expect bill(alone) == "0.000, leaving 10.000"

    turned = break_down(bo, `{"by":[{"groups":["age > 64","age < 18"]},{"column":"region"}]}`)
    expect counts_in(turned) == "1 2 0 1 0 0" and bill(turned) == "0.000, leaving 10.000"
    expect turned.json_at("cells.0.groups") == `["age >= 65","region = \"north\""]`
    expect not of_cells(turned, "repeated").has("false")
  })
}

test "a predicate narrows every cell, and a breakdown with none left is free" with scenarios {
  with_server(() => {
    bo = add_analyst(set_up_six("10"), "bo", "10")
    smokers =
      break_down(bo, `{"predicate":"smoker and age >= 18","by":[{"column":"age","cuts":[18,65]}]}`)
    expect of_cells(smokers, "key")
      == [`"age >= 18 and age <= 64 and smoker = true"`, `"age >= 65 and smoker = true"`]
    expect counts_in(smokers) == "1 2" and bill(smokers) == "10.000, leaving 0.000"
    expect break_down(bo, `{"predicate":"age > 200","by":[{"column":"region"}]}`).body
      == `{"cells":[],"charged":0.000,"remaining":0.000}`
  })
}

test "a new cell beside a stored one has to be paid for, at today's epsilon" with scenarios {
  with_server(() => {
    owner = set_up_six("10")
    (ann, bo) = (add_analyst(owner, "ann", "10"), add_analyst(owner, "bo", "0"))
    expect refusal(break_down(bo, by_smoker)) == "402 over_budget"
    smoking = ask(ann, "smoker")
    expect smoking.int_at("count") == 3 and bill(smoking) == "10.000, leaving 0.000"
    expect break_down(bo, by_smoker).body == ask(bo, "not smoker").body
    expect refusal(break_down(bo, by_smoker)) == "402 over_budget"

    _ = owner.put("/table", three_regions("5"))
    _ = owner.put("/analysts/ann", `{"budget":15}`)

    // Three patients don't smoke, and the tests' seed adds no noise to that.
    mixed = break_down(ann, by_smoker)
    expect mixed.body
      == `{"cells":[`
        + `{"groups":["smoker = false"],"key":"smoker = false","count":3,"epsilon":5.000,"repeated":false},`
        + `{"groups":["smoker = true"],"key":"smoker = true","count":3,"epsilon":10.000,"repeated":true}`
        + `],"charged":5.000,"remaining":0.000}`
    expect break_down(bo, by_smoker).body
      == mixed.body
        .replace(`"repeated":false`, `"repeated":true`)
        .replace(`"charged":5`, `"charged":0`)
  })
}

test "stored cells outlast a new epsilon and a crash, but not a change to a row" with scenarios {
  with_server(() => {
    owner = set_up_six("10")
    ann = add_analyst(owner, "ann", "10")
    first = break_down(ann, by_region_and_band)
    _ = owner.put("/table", three_regions("5"))

    kill()
    start([])
    again = break_down(ann, by_region_and_band)
    expect counts_in(again) == counts_in(first) and bill(again) == "0.000, leaving 0.000"
    expect not of_cells(again, "repeated").has("false")

    _ = put_patient(owner, "p1", 11)
    expect refusal(break_down(ann, by_region_and_band)) == "402 over_budget"
    _ = owner.put("/analysts/ann", `{"budget":15}`)
    renewed = break_down(ann, by_region_and_band)
    expect of_cells(renewed, "repeated") == List.filled(9, "false")
    expect of_cells(renewed, "epsilon") == List.filled(9, "5.000")
    expect bill(renewed) == "5.000, leaving 0.000"
  })
}

test "a breakdown that's refused costs nothing, and is refused whatever the budget" with scenarios {
  budget = each("0", "10")
  with_server(() => {
    owner = set_up_six("10")
    (ann, since) = (add_analyst(owner, "ann", budget), checkpoint())
    for (body, code) in refused_breakdowns { expect refusal(break_down(ann, body)) == "400 {code}" }
    for predicate in refused_predicates {
      (quoted, alone) = (json.quote(predicate), ask(ann, predicate).body)
      expect break_down(ann, "\{\"predicate\":{quoted},\"by\":[\{\"column\":\"age\"}]}").body
        == alone
      expect break_down(ann, "\{\"by\":[\{\"groups\":[{quoted}]}]}").body == alone
    }

    overlapping = `{"by":[{"column":"region"},{"groups":["age > 64","false","smoker"]}]}`
    expect break_down(ann, overlapping).text_at("message")
      == "a possible row passes groups 1 and 3 of axis 2: `age >= 65` and `smoker = true`"
    expect not since.was_logged("smoker")
    expect break_down(owner, by_region).status() == 401
    expect break_down(anonymous(), by_region).status() == 401
    expect spent(ann) == "0.000" and times_counted(since) == 0
  })
}

type CellStep =
  | break_down(by_ann: Bool, small: samples.SmallBreakdown, min_size: NearNoise?)
  | add_patient

type NearNoise = Int where 1 <= it <= 1_000
type CellSteps = List<CellStep> where it.size <= 8

// The model knows nothing of keys. To it, a question is the possible rows that pass. The noise is
// large, so a second draw would show.
test "a breakdown costs one epsilon exactly when one of its cells is new" (steps: CellSteps)
    with scenarios {
  with_server(() => {
    (owner, columns) = (log_in_owner(), samples.small().columns)
    _ = owner.put("/table", json.encode(Definition { columns, epsilon: 0.001 }))
    analysts = [add_analyst(owner, "ann", "0.004"), add_analyst(owner, "bo", "0.001")]
    var answered = Map<List<Bool>, Int>(), left = [4, 1]
    for number, step in steps {
      :break_down(by_ann, small, min_size) = step else {
        _ = put_patient(owner, "p{number}", 1)
        answered.clear()
        continue
      }

      who = if by_ann { 0 } else { 1 }
      body = if min_size is some(size) {
        with_min_size(small.json(), "{size}")
      } else {
        small.json()
      }

      reply = break_down(analysts[who], body)
      questions = small.cells().map(cell => samples.Formula.all(cell).truth_table())
      cost = if questions.all(question => answered.has(question)) { 0 } else { 1 }
      if reply.status() == 400 {
        expect small.overlaps() or small.has_alternatives() or small.asked() is none
      } else if cost > left[who] {
        expect reply.status() == 402
      } else {
        left[who] -= cost
        expect bill(reply) == "0.00{cost}, leaving 0.00{left[who]}"

        // Only a reply without `min_size` has every cell, and by now they're all free.
        whole = if min_size is none { reply } else { break_down(analysts[1 - who], small.json()) }
        kept = List
          .filled_by(questions.size, at => at)
          .filter(at => min_size is not some(size) or whole.int_at("cells.{at}.count") >= size)
        expect of_cells(reply, "repeated") == kept.map(at => "{answered.has(questions[at])}")
        expect of_cells(reply, "count") == kept.map(at => whole.json_at("cells.{at}.count"))
        expect json.parse(reply.body).at("omitted").opt_int()
          == min_size.map(_ => questions.size - kept.size)
        for at, question in questions {
          count = whole.int_at("cells.{at}.count")
          expect answered.get_or_insert(question, count) == count
          if at % 10 == 0 {
            expect ask(analysts[1 - who], whole.text_at("cells.{at}.key")).int_at("count") == count
          }
        }
      }

      expect analysts[who].get("/budget").json_at("remaining") == "0.00{left[who]}"
    }
  })
}
