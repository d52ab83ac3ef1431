// Questions about large categories, whose keys may have no room to name their values.
import json
import server/scenarios { TestClient, start }
import ../samples { category, definition_json }
import ./helpers {
  add_analyst, ask, bill, break_down, counts_in, log_in_owner, of_cells, with_server,
}

// Defines a table of one category, with a row for each of the values at `rows`.
fn set_up_category(name: Str, labels: List<Text>, rows: [Int]) -> TestClient {
  owner = log_in_owner()
  expect owner.put("/table", definition_json([category(name, labels)], "10")).status() == 200
  var put = json.object()
  for at in rows {
    put = put.object("p{at}", json.object().put(name, labels[at]))
  }

  expect owner.post("/rows", json.object().object("put", put).finish()).status() == 200
  owner
}

fn diagnoses() -> List<Text> {
  List.filled_by(1_000, at => {
    kind = if at % 4 == 0 { "malignant neoplasm" } else { "chronic disease" }
    "D{at.zero_pad(3)} {kind} of some organ"
  })
}

test "a search of a large category is answered, alone and in a breakdown" with scenarios {
  with_server(() => {
    owner = set_up_category("diagnosis", diagnoses(), List.filled_by(12, at => at))
    ann = add_analyst(owner, "ann", "30")
    first = ask(ann, `diagnosis contains "neoplasm"`)
    expect first.int_at("count") == 3 and bill(first) == "10.000, leaving 20.000"
    for _ in 0..2 {
      for predicate in [`not diagnosis contains "chronic"`, first.text_at("key")] {
        again = ask(ann, predicate)
        expect again.text_at("key") == first.text_at("key") and again.int_at("count") == 3
        expect bill(again) == "0.000, leaving 20.000"
      }

      start([])
    }

    kinds = break_down(
      ann,
      `{"by":[{"groups":["diagnosis contains 'neoplasm'","diagnosis contains 'chronic'"]}]}`,
    )
    expect counts_in(kinds) == "3 9" and of_cells(kinds, "repeated") == ["true", "false"]
    expect bill(kinds) == "10.000, leaving 10.000"
    neoplasms =
      break_down(ann, `{"predicate":"diagnosis contains 'neoplasm'","by":[{"column":"diagnosis"}]}`)
    expect counts_in(neoplasms) == "1 1 1" + " 0".repeat(247)
    expect bill(neoplasms) == "10.000, leaving 0.000"
  })
}

test "a comparison is answered on the longest values that a category may have" with scenarios {
  with_server(() => {
    codes = List.filled_by(1_000, at => at.zero_pad(3) + `"`.repeat(61))
    ann = add_analyst(set_up_category("code", codes, [0, 499, 500]), "ann", "20")
    first = ask(ann, `code < "500"`)
    again = ask(ann, first.text_at("key"))
    expect first.int_at("count") == 2 and again.int_at("count") == 2
    expect bill(again) == "0.000, leaving 10.000"
    other = ask(ann, `code < "499"`)
    expect other.text_at("key") != first.text_at("key") and other.int_at("count") == 1
    expect bill(other) == "10.000, leaving 0.000"
  })
}

// Earlier releases stored this question's answer under this key.
test "a key that has room to name its values still does" with scenarios {
  with_server(() => {
    ann = add_analyst(set_up_category("diagnosis", diagnoses(), [0]), "ann", "10")
    expect ask(ann, `diagnosis starts_with "D0"`).text_at("key")
      == "diagnosis in ({diagnoses()[..100].map(label => json.quote(label)).join(", ")})"
  })
}
