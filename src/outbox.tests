test "an outbox takes 64 KB, and then only a goodbye" {
  var outbox = Outbox.new()
  outbox.add_line("x".repeat(65_530))
  outbox.add_line("fits!")
  expect not outbox.is_last
  outbox.add_line("a")
  outbox.add_line("b")
  expect outbox.is_last
  expect outbox.text[65_530..] == "\nfits!\nYou fell too far behind. Goodbye.\n"
}

test "nothing follows the last line" {
  var outbox = Outbox.new()
  outbox.add_line("Goodbye.")
  outbox.close()
  outbox.add_line("-- beat 2 --")
  expect outbox.text == "Goodbye.\n"
}
