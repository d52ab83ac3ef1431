import ./samples { boolean, category, definition_json, integer }

fn is_accepted(columns: [Text], epsilon: Str = "1") -> Bool {
  json.try_decode<Definition>(definition_json(columns, epsilon)) is not none
}

test "a definition needs distinct columns, and a cost" {
  smoker = boolean("smoker")
  expect is_accepted([smoker])
  expect not is_accepted([]) and not is_accepted([smoker, smoker])
  expect not is_accepted([smoker], each("0", "-1", "10.001", "0.0005"))
}

test "a column needs a plain name, and values that a row could have" {
  expect not is_accepted([boolean(each("", "Age", "a b", "1a", "not", "true"))])
  expect not is_accepted([integer("age", 1, 0)])
  labels: List<Text> = each([], [""], ["a", "a"], ["a\0"])
  expect not is_accepted([category("region", labels)])
}
