// The cache of exact counts. It shows when an answer can't be saved, and is asked for again.
import tasks
import server/scenarios { checkpoint, set_disk_fault, wait }
import ./helpers {
  add_analyst, ask, break_down, by_region, by_smoker, counts_in, log_in_owner, put_patients,
  set_up_table, spent, times_counted, with_server,
}

test "an exact count is kept until the table changes" with scenarios {
  with_server(() => {
    owner = set_up_table("10")
    (ann, bo, since) =
      (add_analyst(owner, "ann", "100"), add_analyst(owner, "bo", "0"), checkpoint())
    expect ask(bo, "age > 60").status() == 402 and times_counted(since) == 0

    // These are counted, but their answers can't be saved, so they aren't sent or charged for.
    set_disk_fault(:full)
    for predicate in ["age > 60", "age >= 61", "age < 10"] {
      expect ask(ann, predicate).status() == 507
    }

    set_disk_fault(:ok)
    wait(48h)
    expect spent(ann) == "0.000" and times_counted(since) == 2
    expect ask(ann, "not age <= 60").int_at("count") == 39 and times_counted(since) == 2

    put_patients(log_in_owner(), 100, 200)
    expect ask(ann, "age < 10").int_at("count") == 20 and times_counted(since) == 3

    expect tasks.map_index(3, _ => ask(ann, "smoker")).all(reply => reply.status() == 200)
    expect times_counted(since) == 4
  })
}

test "a breakdown's exact counts are kept until the table changes" with scenarios {
  with_server(() => {
    owner = set_up_table("10")
    (ann, since) = (add_analyst(owner, "ann", "100"), checkpoint())
    set_disk_fault(:full)
    for body in [by_region, by_region, by_smoker] { expect break_down(ann, body).status() == 507 }
    set_disk_fault(:ok)
    expect counts_in(break_down(ann, by_region)) == "50 50 0 0" and times_counted(since) == 2

    put_patients(owner, 100, 200)
    expect counts_in(break_down(ann, by_smoker)) == "200 0" and spent(ann) == "20.000"
  })
}
