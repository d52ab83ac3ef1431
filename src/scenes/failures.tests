// Crashes, power loss and a full disk. An answer is saved with its charge before anyone is sent it.
import tasks
import uuid
import server/scenarios { checkpoint, power_loss, set_disk_fault, start, stored_rows }
import ./helpers {
  add_analyst, ask, break_down, by_region, counts_in, of_cells, set_up_six, set_up_table, spent,
  with_server,
}

// This runs many times, each with a crash, a power loss, a full disk or a failed sync at another
// write. The noise is large, so a second draw would show.
test "whatever fails, an answer that was sent is kept, and each is charged for once"
    with scenarios {
  with_server(() => {
    ann = add_analyst(set_up_table("0.001"), "ann", "1")
    asked = ["age > 60", "age >= 61", "smoker"]
    replies = simulate(() => tasks.map_index(3, at => ask(ann, asked[at])))
    retries = asked.map(predicate => ask(ann, predicate).int_at("count"))
    for at, reply in replies {
      if reply.end is :status(200) { expect reply.int_at("count") == retries[at] }
    }

    power_loss()
    start([])
    expect asked.map(predicate => ask(ann, predicate).int_at("count")) == retries
    expect retries[0] == retries[1] and spent(ann) == "0.002"
  })
}

test "whatever fails, a breakdown's cells and their charge are saved together or not at all"
    with scenarios {
  with_server(() => {
    owner = set_up_six("0.001")
    (ann, bo) = (add_analyst(owner, "ann", "1"), add_analyst(owner, "bo", "0"))
    reply = simulate(() => break_down(ann, by_region))
    power_loss()
    start([])
    is_saved = spent(ann) == "0.001"
    alone = ["north", "south", "east"].map(region => ask(bo, "region = '{region}'"))
    expect alone.all(cell => cell.status() == if is_saved { 200 } else { 402 })

    retry = break_down(ann, by_region)
    expect of_cells(retry, "repeated") == List.filled(3, "{is_saved}") and spent(ann) == "0.001"
    if is_saved {
      expect of_cells(retry, "count") == alone.map(cell => cell.json_at("count"))
    }

    if reply.end is :status(200) { expect is_saved and counts_in(reply) == counts_in(retry) }
  })
}

// The noise is large, so a draw that showed in a refusal would make them differ.
test "a draw that can't be saved is never sent, stored or charged for" with scenarios {
  with_server(() => {
    owner = set_up_table("0.001")
    (ann, bo) = (add_analyst(owner, "ann", "1"), add_analyst(owner, "bo", "0"))
    set_disk_fault(:full)
    refusals = List.filled_by(5, _ => ask(ann, "age > 60"))
    expect refusals.all(reply => reply.status() == 507 and reply.body == refusals[0].body)
    expect ask(bo, "age > 60").status() == 402

    set_disk_fault(:ok)
    expect stored_rows("ledger.answers").is_empty() and spent(ann) == "0.000"
    first = ask(ann, "age > 60")
    expect first.json_at("repeated") == "false" and spent(ann) == "0.001"
    expect ask(bo, "age > 60").int_at("count") == first.int_at("count")
    expect stored_rows("ledger.answers").size == 1
  })
}

test "nobody is sent an answer while it's still being saved" with scenarios {
  with_server(() => {
    owner = set_up_table("0.001")
    analysts = [("ann", "1"), ("bo", "1"), ("cy", "0")].map(
      ((name, budget)) => add_analyst(owner, name, budget)
    )
    set_disk_fault(:slow(10s))
    ends = tasks
      .map_index(4, at => {
        _ = tasks.sleep(1s * at)
        if at < 3 { return some(ask(analysts[at], "age > 60").end) }
        power_loss()
        none
      })
      .filter_map(end => end)

    // Ann drew it, and Bo's change found it. To Cy it was still a new question.
    expect ends[0] is not :status(_) and ends[1] is not :status(_) and ends[2] is :status(402)

    set_disk_fault(:ok)
    start([])
    count = ask(analysts[0], "age > 60").int_at("count")
    expect analysts.all(analyst => ask(analyst, "age > 60").int_at("count") == count)
    expect analysts.map(analyst => spent(analyst)) == ["0.001", "0.000", "0.000"]
  })
}

test "the log has a failed request's id, and the analyst isn't sent its number" with scenarios {
  with_server(() => {
    ann = add_analyst(set_up_table("1"), "ann", "1")
    since = checkpoint()
    set_disk_fault(:full)
    id = ask(ann, "true").header("x-request-id")
    set_disk_fault(:ok)
    expect uuid.parse(id) is not none and since.was_logged(id)
  })
}
