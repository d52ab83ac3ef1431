// The limits on stored answers: each analyst's room, and the server's memory.
import json
import runtime
import tasks
import server/scenarios { TestClient, checkpoint, power_loss, start }
import ../samples { definition_json, integer }
import ./helpers {
  add_analyst, ask, break_down, by_age, by_region, by_smoker, counts_in, log_in_owner, refusal,
  set_up_six, spent, times_counted, with_field, with_server,
}

// Each of its 100 cells has a key of 7,900 bytes, so twenty of these take just the room that an
// analyst has.
fn bulky_breakdown(number: Int) -> Text {
  listed = List.filled_by(984, at => "{100_000 + 2_000 * number + 2 * at}")
  predicate = json.quote("n in ({listed.join(", ")}, 1000000)")
  with_field(`{"by":[{"column":"age"}]}`, "predicate", predicate)
}

fn define_bulky(owner: TestClient, max_n: Int) {
  definition = definition_json([integer("age", 100, 199), integer("n", 0, max_n)])
  expect owner.put("/table", definition).status() == 200
}

test "an analyst who has used their room gets only repeats, and takes none from others"
    with scenarios {
  with_server(() => {
    owner = log_in_owner()
    define_bulky(owner, 9_999_999)
    (ann, bo) = (add_analyst(owner, "ann", "99"), add_analyst(owner, "bo", "9"))
    first = break_down(ann, bulky_breakdown(0))
    expect first.text_at("cells.0.key").size == 7_900
    for number in 1..19 {
      expect break_down(ann, bulky_breakdown(number)).status() == 200
    }

    // There's room for just one of these, and the others' rows aren't counted.
    since = checkpoint()
    raced = tasks.map_index(3, at => break_down(ann, bulky_breakdown(19 + at)).status())
    expect raced.sorted() == [200, 507, 507]
    expect refusal(ask(ann, "true")) == "507 over_quota" and times_counted(since) == 1

    count = ask(bo, "true").int_at("count")
    power_loss()
    start([])
    expect ask(ann, "true").int_at("count") == count
    expect counts_in(break_down(ann, bulky_breakdown(0))) == counts_in(first)
    expect refusal(break_down(ann, by_age)) == "507 over_quota"

    // Answers to an old version still take their room.
    define_bulky(owner, 9_999_998)
    expect refusal(ask(ann, "true")) == "507 over_quota" and spent(ann) == "20.000"
    _ = owner.put("/analysts/ann", `{"budget":20}`)
    expect refusal(ask(ann, "true")) == "402 over_budget"
  })
}

test "while memory is short, repeats are answered, and nothing new is counted or charged for"
    with scenarios {
  with_server(() => {
    ann = add_analyst(set_up_six("10"), "ann", "100")
    first = break_down(ann, by_region)
    since = checkpoint()
    runtime.simulate_memory_shortage(true)
    expect refusal(ask(ann, "smoker")) == "507 full"
    expect refusal(break_down(ann, by_smoker)) == "507 full"
    expect counts_in(break_down(ann, by_region)) == counts_in(first)
    expect times_counted(since) == 0 and spent(ann) == "10.000"
  })
}
