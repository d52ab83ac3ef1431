// Runs the server on two tables, and compares every byte that an analyst is sent.
import server/scenarios { TestClient, anonymous, set_disk_fault }
import server/two_worlds { Worlds }
import ../samples { patients_json }
import ./helpers {
  add_analyst, ask, break_down, by_age, by_region_and_band, log_in_owner, put_patient,
  refused_breakdowns, refused_predicates, with_min_size, with_server,
}

// In one world, the owner adds a patient of 70. In the other they add that one and then forty
// children, one at a time. So the size and the version differ, as do most counts, but none that
// leaves out the children.
fn add_secret_patients(edit worlds: Worlds, owner: TestClient, analysts: [TestClient]) {
  _ = worlds.secretly_either(
    owner,
    analysts + [anonymous()],
    () => put_patient(owner, "old", 70),
    () => {
      for n in 0..40 { _ = put_patient(owner, "child{n}", n % 18) }
      put_patient(owner, "old", 70)
    },
  )

  _ = owner.post("/rows", "\{}")  // This tells the owner the size and the version.
}

test "an analyst with no budget can't tell two tables apart" with scenarios {
  two_worlds.run(with_server, worlds => {
    owner = log_in_owner()
    _ = owner.put("/table", patients_json)
    bo = add_analyst(owner, "bo", "0")
    add_secret_patients(edit worlds, owner, [bo])
    for predicate in ["true", "false", "age < 18", "age = 70"] {
      expect ask(bo, predicate).status() == 402
    }

    for predicate in refused_predicates { expect ask(bo, predicate).status() == 400 }
    for body in [by_age, by_region_and_band, with_min_size(by_age, "2")] {
      expect break_down(bo, body).status() == 402
    }

    for (body, _) in refused_breakdowns { expect break_down(bo, body).status() == 400 }
  })
}

// Both worlds draw the same noise, so these questions have the same noisy counts. Others wouldn't.
test "an analyst can only tell two tables apart by a noisy count" with scenarios {
  two_worlds.run(
    with_server,
    worlds => {
      owner = log_in_owner()
      _ = owner.put("/table", patients_json)
      (ann, bo) = (add_analyst(owner, "ann", "0.4"), add_analyst(owner, "bo", "0"))
      expect ask(ann, "true").status() == 200
      add_secret_patients(edit worlds, owner, [ann, bo])
      adults =
        `{"predicate":"age >= 18","by":[{"column":"age","cuts":[18,65]},{"column":"smoker"}]}`
      for analyst in [ann, bo] {
        expect ask(analyst, "age > 60").status() == 200 and ask(analyst, "smoker").status() == 200
        expect break_down(analyst, adults).status() == 200
        expect break_down(analyst, with_min_size(adults, "1")).status() == 200
        expect break_down(analyst, by_age).status() == 402
        expect ask(analyst, "true").status() == 402
        for predicate in refused_predicates { expect ask(analyst, predicate).status() == 400 }
      }

      _ = owner.put("/analysts/ann", `{"budget":1}`)
      set_disk_fault(:full)
      expect ask(ann, "age < 18").status() == 507 and break_down(ann, by_age).status() == 507
      set_disk_fault(:ok)
    },
    except: ["POST /counts", "POST /breakdowns"],
  )
}
