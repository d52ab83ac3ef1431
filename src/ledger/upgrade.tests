test "an earlier release's answers count toward the room of whoever paid, whatever their version" {
  var ledger = Ledger()
  expect not ledger.is_unmeasured()
  ledger.answers.put((1, "true"), answer)
  ledger.answers.put((2, "age = 1"), sharing)
  ledger.answers.put((2, "false"), Answer { ..answer, paid_by: "bo" })
  ledger.measure_room()
  expect ledger.room_used.all().to_list() == [("ann", 211), ("bo", 105)]
  expect not ledger.is_unmeasured()
}
