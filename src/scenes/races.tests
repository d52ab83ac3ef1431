// Questions and breakdowns that overlap another analyst's, or a change that the owner makes.
import json
import tasks
import server/scenarios { checkpoint, set_disk_fault, stored_rows }
import ./helpers {
  add_analyst, ask, break_down, by_age, by_region, by_smoker, counts_in, new_key, put_patients,
  set_up_six, set_up_table, spent, times_counted, using, with_server,
}

// With `only: []` there are no faults, and just the order of the server's tasks changes. The rows
// may be counted twice, if one request misses the cache just before another fills it.
test "analysts who ask at the same moment share one answer and one charge" with scenarios {
  with_server(() => {
    owner = set_up_table("0.001")
    analysts = ["ann", "bo", "cy"].map(name => add_analyst(owner, name, "1"))
    phrasings = ["age > 60", "age >= 61", "60 < age"]
    replies = simulate(only: [], () => tasks.map_index(3, at => ask(analysts[at], phrasings[at])))
    expect replies.all(reply => reply.int_at("count") == replies[0].int_at("count"))
    expect replies.count(reply => reply.json_at("repeated") == "false") == 1
    expect analysts.map(analyst => spent(analyst)).sorted() == ["0.000", "0.000", "0.001"]
  })
}

// Most of these cells have no rows, so their counts are just noise.
test "analysts who send one breakdown at the same moment share its cells and one charge"
    with scenarios {
  with_server(() => {
    owner = set_up_six("0.1")
    analysts = List.filled_by(8, n => add_analyst(owner, "analyst{n}", "1"))
    replies = simulate(only: [], () => tasks.map_index(8, at => break_down(analysts[at], by_age)))
    counts = replies.map(
      reply => json.parse(reply.body).at("cells").items().map(cell => cell.at("count").int())
    )
    expect counts.all(own => own == counts[0]) and counts[0].size == 121
    expect Set.of(counts[0]).size > 30
    expect replies.map(reply => reply.json_at("charged")).sorted()
      == List<Text>.filled(7, "0.000") + ["0.100"]
    expect analysts.map(analyst => spent(analyst)).sorted()
      == List<Text>.filled(7, "0.000") + ["0.100"]
  })
}

// The noise is large, so a second draw would show.
test "a cell has one answer, even while it's asked alone and in another breakdown" with scenarios {
  with_server(() => {
    owner = set_up_six("0.001")
    analysts = ["ann", "bo", "cy"].map(name => add_analyst(owner, name, "1"))
    replies = simulate(only: [], () => tasks.map_index(3, at => match at {
      0 => ask(analysts[0], "smoker")
      1 => break_down(analysts[1], by_smoker)
      else => break_down(analysts[2], `{"by":[{"groups":["smoker","not smoker and age > 60"]}]}`)
    }))

    smokers = [
      replies[0].int_at("count"),
      replies[1].int_at("cells.1.count"),
      replies[2].int_at("cells.0.count"),
    ]
    expect Set.of(smokers).size == 1
    expect replies.sum(reply => reply.body.count(`"repeated":false`)) == 3
    for at, reply in replies {
      cost = if reply.body.contains(`"repeated":false`) { "0.001" } else { "0.000" }
      expect reply.json_at("charged") == cost and spent(analysts[at]) == cost
    }
  })
}

test "a question that races a change gets an answer for one version or the other" with scenarios {
  with_server(() => {
    owner = set_up_table("10")
    ann = add_analyst(owner, "ann", "100")
    counts = simulate(only: [], () => tasks.map_index(3, at => {
      if at != 1 { return some(ask(ann, "true").int_at("count")) }
      put_patients(owner, 100, 200)
      none
    })).filter_map(count => count)

    latest = ask(ann, "true").int_at("count")
    versions = Set.of(counts + [latest])
    expect latest == 200 and Set.of([100, 200]).has_all(versions)
    expect spent(ann) == "{versions.size * 10}.000"
  })
}

test "a breakdown that races a change has all its cells from one version" with scenarios {
  with_server(() => {
    owner = set_up_table("10")
    ann = add_analyst(owner, "ann", "100").with_header("idempotency-key", "always-the-same")
    raced = simulate(only: [], () => tasks.map_index(2, at => {
      if at == 0 { return counts_in(break_down(ann, by_region)) }
      put_patients(owner, 100, 200)
      ""
    }))[0]

    expect counts_in(break_down(ann, by_region)) == "100 100 0 0"
    expect (raced, spent(ann)) is ("50 50 0 0", "20.000") | ("100 100 0 0", "10.000")
  })
}

// The disk is slow, so the question is let in and counted while the lower budget is being saved.
test "a budget that's lowered while a question is on its way isn't overdrawn" with scenarios {
  with_server(() => {
    owner = set_up_table("1")
    ann = add_analyst(owner, "ann", "1")
    set_disk_fault(:slow(1s))
    statuses = tasks.map_index(2, at => {
      if at == 0 { return owner.put("/analysts/ann", `{"budget":0}`).status() }
      _ = tasks.sleep(100ms)
      ask(ann, "true").status()
    })

    expect statuses == [200, 402] and spent(ann) == "0.000"
  })
}

test "a budget that's lowered while a breakdown is on its way buys no cell" with scenarios {
  with_server(() => {
    owner = set_up_six("1")
    (ann, since) = (add_analyst(owner, "ann", "1"), checkpoint())
    set_disk_fault(:slow(1s))
    statuses = tasks.map_index(2, at => {
      if at == 0 { return owner.put("/analysts/ann", `{"budget":0}`).status() }
      _ = tasks.sleep(100ms)
      break_down(ann, by_region).status()
    })

    expect statuses == [200, 402] and times_counted(since) == 1
    expect spent(ann) == "0.000" and stored_rows("ledger.answers").is_empty()
  })
}

// The disk is slow, so the question is let in and counted while the revocation is being saved.
test "a key that's revoked while its question is on its way spends nothing" with scenarios {
  with_server(() => {
    owner = set_up_table("10")
    _ = owner.put("/analysts/ann", `{"budget":100}`)
    key = new_key(owner, "ann")
    since = checkpoint()
    set_disk_fault(:slow(1s))
    statuses = tasks.map_index(2, at => {
      if at == 0 {
        return owner.delete("/analysts/ann/keys/{key.text_at("id")}").status()
      }

      _ = tasks.sleep(100ms)
      ask(using(key, "ann"), "true").status()
    })

    expect statuses == [204, 401] and times_counted(since) == 1
    expect owner.get("/analysts").json_at("analysts.0.spent") == "0.000"
  })
}
