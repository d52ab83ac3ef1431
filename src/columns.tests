fn is_accepted(columns: Str, epsilon: Str = "1") -> Bool {
  json.try_decode<Definition>("\{\"columns\":[{columns}],\"epsilon\":{epsilon}}") is not none
}

const smoker = `{"type":"boolean","name":"smoker"}`

test "a definition needs distinct columns, and a cost" {
  expect is_accepted(smoker)
  expect not is_accepted("") and not is_accepted("{smoker},{smoker}")
  expect not is_accepted(smoker, each("0", "-1", "10.001", "0.0005"))
}

test "a column needs a plain name, and values that a row could have" {
  expect not is_accepted(smoker.replace("smoker", each("", "Age", "a b", "1a", "not", "true")))
  expect not is_accepted(`{"type":"integer","name":"age","min":1,"max":0}`)
  values = each("", `""`, `"a","a"`, `"a\u0000"`)
  expect not is_accepted(`{"type":"category","name":"region","values":[` + values + "]}")
}
