// A breakdown's `min_size`, which omits the cells whose noisy count is under it.
import json
import tasks
import server/scenarios { Reply, checkpoint, power_loss, start }
import ./helpers {
  add_analyst, ask, bill, break_down, by_age, by_region, by_region_and_band, counts_in, of_cells,
  refusal, refused_breakdowns, set_up_six, set_up_table, spent, times_counted, with_field,
  with_min_size, with_server,
}

fn shown(reply: Reply) -> Text { "[{counts_in(reply)}], omitting {reply.int_at("omitted")}" }

fn cells_in(reply: Reply) -> List<Text> {
  json.parse(reply.body).at("cells").items().map(cell => cell.json())
}

test "min_size omits the small cells, and says how many there were" with scenarios {
  with_server(() => {
    owner = set_up_six("10")
    (ann, bo) = (add_analyst(owner, "ann", "20"), add_analyst(owner, "bo", "0"))
    whole = break_down(ann, by_region_and_band)
    expect counts_in(whole) == "1 2 1 0 0 2 0 0 0" and not whole.contains("omitted")
    expect bill(whole) == "10.000, leaving 10.000"

    for two in ["2", "2.0"] {
      expect break_down(bo, with_min_size(by_region_and_band, two)).body
        == `{"cells":[{"groups":["region = \"north\"","age >= 18 and age <= 64"],`
          + `"key":"age >= 18 and age <= 64 and region = \"north\"",`
          + `"count":2,"epsilon":10.000,"repeated":true},`
          + `{"groups":["region = \"south\"","age >= 65"],"key":"age >= 65 and region = \"south\"",`
          + `"count":2,"epsilon":10.000,"repeated":true}`
          + `],"omitted":7,"charged":0.000,"remaining":0.000}`
    }

    nonempty = with_min_size(by_region_and_band, "1")
    expect shown(break_down(bo, nonempty)) == "[1 2 1 2], omitting 5"
    for too_high in ["3", "1000000000"] {
      reply = break_down(bo, with_min_size(by_region_and_band, too_high))
      expect reply.status() == 200 and shown(reply) == "[], omitting 9"
    }

    for (predicate, expected) in [
      ("age >= 18", "[2 1 2], omitting 3"),
      (`region = "north"`, "[1 2 1], omitting 0"),
      ("age > 200", "[], omitting 0"),
    ] {
      reply = break_down(bo, with_field(nonempty, "predicate", json.quote(predicate)))
      expect shown(reply) == expected and bill(reply) == "0.000, leaving 0.000"
    }

    smokers = `{"predicate":"smoker","by":[{"column":"region"}],"min_size":2}`
    expect refusal(break_down(bo, smokers)) == "402 over_budget"
    paid = break_down(ann, smokers)
    expect shown(paid) == "[2], omitting 2" and bill(paid) == "10.000, leaving 0.000"
    expect paid.text_at("cells.0.key") == `region = "south" and smoker = true`
    expect of_cells(paid, "repeated") == ["false"]
  })
}

test "a bad min_size costs nothing, and a good one changes no refusal" with scenarios {
  budget = each("0", "10")
  with_server(() => {
    (ann, since) = (add_analyst(set_up_six("10"), "ann", budget), checkpoint())
    for number in ["0", "-1", "2.5", "1000000001", "1e30", "1e-30", "1e99999999999999999999"] {
      reply = break_down(ann, with_min_size(by_region_and_band, number))
      expect refusal(reply) == "400 bad_breakdown"
      expect reply.text_at("message").contains("1 to 1,000,000,000")
    }

    for other in [`"2"`, "true", "null", "[2]", `{}`] {
      expect refusal(break_down(ann, with_min_size(by_region_and_band, other))) == "400 bad_request"
    }

    too_many = break_down(ann, `{"by":[{"column":"age"},{"column":"age"}],"min_size":5}`)
    expect refusal(too_many) == "400 bad_breakdown" and too_many.contains("14641 cells")
    for (body, _) in refused_breakdowns {
      if body == `{}` { continue }  // It has no field for this one to follow.
      expect break_down(ann, with_min_size(body, "5")).body == break_down(ann, body).body
    }

    expect refusal(ann.post("/counts", `{"predicate":"true","min_size":2}`)) == "400 unknown_name"
    expect spent(ann) == "0.000" and times_counted(since) == 0
  })
}

test "a new cell that's omitted is still paid for and stored" with scenarios {
  with_server(() => {
    owner = set_up_six("10")
    (ann, bo) = (add_analyst(owner, "ann", "20"), add_analyst(owner, "bo", "0"))
    expect ask(ann, "region = 'north'").int_at("count") == 4
    expect refusal(break_down(bo, with_min_size(by_region, "3"))) == "402 over_budget"
    reply = break_down(ann, with_min_size(by_region, "3"))
    expect shown(reply) == "[4], omitting 2" and of_cells(reply, "repeated") == ["true"]
    expect bill(reply) == "10.000, leaving 0.000"

    power_loss()
    start([])
    expect counts_in(break_down(bo, by_region)) == "4 2 0" and spent(ann) == "20.000"
  })
}

// The noise is large, so many cells with no rows get a high count, and some with rows a low one.
test "min_size goes by the noisy counts, so varying it tells an analyst nothing more"
    with scenarios {
  with_server(() => {
    owner = set_up_table("0.1")
    (ann, bo) = (add_analyst(owner, "ann", "0.1"), add_analyst(owner, "bo", "0"))
    first = break_down(ann, with_min_size(by_age, "1"))
    whole = break_down(bo, by_age)
    (cells, counts) = (cells_in(whole), List.filled_by(121, at => whole.int_at("cells.{at}.count")))
    expect counts[..100].any(count => count < 0) and counts[100..].any(count => count > 1)

    for min_size in 1..=(counts.max() else 0) + 1 {
      reply = break_down(bo, with_min_size(by_age, "{min_size}"))
      kept = List.filled_by(121, at => at).filter(at => counts[at] >= min_size)
      expect cells_in(reply) == kept.map(at => cells[at])
      expect reply.int_at("omitted") == 121 - kept.size
      if min_size == 1 { expect shown(first) == shown(reply) }
    }
  })
}

// The noise is large, so a second draw would show.
test "analysts who send different min_sizes at the same moment share the cells and one charge"
    with scenarios {
  with_server(() => {
    owner = set_up_six("0.001")
    analysts = ["ann", "bo", "cy"].map(name => add_analyst(owner, name, "1"))
    bodies = ["1", "500", "1000000000"].map(size => with_min_size(by_region_and_band, size))
    replies =
      simulate(only: [], () => tasks.map_index(3, at => break_down(analysts[at], bodies[at])))
    for at, reply in replies {
      expect shown(reply) == shown(break_down(analysts[0], bodies[at]))
      expect reply.json_at("charged") == spent(analysts[at])
    }

    expect analysts.map(analyst => spent(analyst)).sorted() == ["0.000", "0.000", "0.001"]
  })
}
