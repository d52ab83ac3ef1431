// One analyst's questions and breakdowns take turns, so none is counted that they can't pay for.
import tasks
import server/scenarios { checkpoint, set_disk_fault }
import ./helpers {
  add_analyst, ask, break_down, new_key, set_up_six, set_up_table, spent, times_counted, using,
  with_server,
}

test "questions asked at the same moment can't overdraw a budget" with scenarios {
  with_server(() => {
    ann = add_analyst(set_up_table("1"), "ann", "2.5")
    statuses = simulate(only: [], () => tasks.map_index(4, age => ask(ann, "age = {age}").status()))
    expect statuses.sorted() == [200, 200, 402, 402] and spent(ann) == "2.000"
  })
}

// The disk is slow, so they all arrive before the first has been charged for.
test "a budget for one question has the rows counted once, however many are sent" with scenarios {
  with_server(() => {
    ann = add_analyst(set_up_table("1"), "ann", "1")
    since = checkpoint()
    set_disk_fault(:slow(1s))
    statuses = tasks.map_index(20, age => ask(ann, "age != {age}").status())
    expect statuses.sorted() == [200] + List.filled(19, 402)
    expect times_counted(since) == 1
  })
}

// The disk is slow, so they all arrive before the first has been charged for.
test "breakdowns take turns with the analyst's other questions" with scenarios {
  starts_alone = each(false, true)
  with_server(() => {
    ann = add_analyst(set_up_six("1"), "ann", "1")
    since = checkpoint()
    set_disk_fault(:slow(1s))
    statuses = tasks.map_index(10, at => {
      _ = tasks.sleep(10ms * at)
      if (at % 2 == 0) == starts_alone { return ask(ann, "age != {at}").status() }
      break_down(ann, "\{\"by\":[\{\"column\":\"age\",\"cuts\":[{at + 1}]}]}").status()
    })

    expect statuses == [200] + List.filled(9, 402) and times_counted(since) == 1
  })
}

type Affordable = Int where 0 <= it <= 3
type Delay = Int where 0 <= it <= 30  // in tenths of a second
data Arrival { by_ann: Bool, by_spare_key: Bool, delay: Delay }
type Arrivals = List<Arrival> where it.size <= 10

// How long a count takes depends on the rows, so nobody may have one made for free. The questions
// all differ, and a save takes a second, so they overlap in every way.
test "however questions overlap, the rows are counted just for those that are paid for" (
  ann_affords: Affordable,
  bo_affords: Affordable,
  arrivals: Arrivals,
) with scenarios {
  with_server(() => {
    owner = set_up_table("1")
    keys = [("ann", ann_affords), ("bo", bo_affords)].map(((name, budget)) => [
      add_analyst(owner, name, "{budget}"),
      using(new_key(owner, name), name),
    ])

    since = checkpoint()
    set_disk_fault(:slow(1s))
    statuses = tasks.map_index(arrivals.size, at => {
      Arrival { by_ann, by_spare_key, delay } = arrivals[at]
      _ = tasks.sleep(100ms * delay)
      ask(keys[if by_ann { 0 } else { 1 }][if by_spare_key { 1 } else { 0 }], "age != {at}")
        .status()
    })

    anns = arrivals.count(arrival => arrival.by_ann)
    paid = min(anns, ann_affords) + min(arrivals.size - anns, bo_affords)
    expect statuses.sorted() == List.filled(paid, 200) + List.filled(arrivals.size - paid, 402)
    expect times_counted(since) == paid
  })
}

// Each save takes 12 s, so Ann's third question would have to wait 24 s.
test "a question that waits too long for its turn costs nothing, and holds up nobody else"
    with scenarios {
  with_server(() => {
    owner = set_up_table("1")
    (ann, bo) = (add_analyst(owner, "ann", "9"), add_analyst(owner, "bo", "0"))
    _ = ask(ann, "true")
    set_disk_fault(:slow(12s))
    statuses = tasks.map_index(4, at => {
      _ = tasks.sleep(100ms * at)
      if at < 3 { return ask(ann, "age = {at}").status() }
      asked_at = Clock.monotonic()
      status = ask(bo, "true").status()
      expect Clock.monotonic() - asked_at < 1s
      status
    })

    expect statuses == [200, 200, 429, 200] and spent(ann) == "3.000"
    set_disk_fault(:ok)
    expect ask(ann, "age = 2").json_at("repeated") == "false"
  })
}

// Ann's first question is saved after the revocation, and the other two wait for it.
test "a key that's revoked while its questions wait their turn gets nothing more" with scenarios {
  with_server(() => {
    owner = set_up_table("1")
    (ann, key) = (add_analyst(owner, "ann", "9"), new_key(owner, "ann"))
    _ = ask(ann, "true")
    since = checkpoint()
    set_disk_fault(:slow(1s))
    statuses = tasks.map_index(4, at => {
      _ = tasks.sleep(100ms * at)
      match at {
        0 => owner.delete("/analysts/ann/keys/{key.text_at("id")}").status()
        1 => ask(ann, "smoker").status()
        else => ask(using(key, "ann"), if at == 2 { "true" } else { "age = 1" }).status()
      }
    })

    expect statuses == [204, 200, 401, 401] and times_counted(since) == 1
  })
}
