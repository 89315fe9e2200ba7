test "a visitor who falls too far behind is told so, and hears nothing after the gap" {
  var outboxes = Outboxes(), tx = Tx.for_test()
  outboxes.open("slow")
  outboxes.open("quick")
  line = "x".repeat(1023)
  for _ in 0..70 {
    outboxes.tell_everyone(edit tx, line)
    expect outboxes.collect("quick") == Outbox { text: "{line}\n" }
  }

  text = "{line}\n".repeat(64) + "You fell too far behind. Come again!\n"
  expect outboxes.collect("slow") == Outbox { text, is_last: true }
}
