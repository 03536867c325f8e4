import ./machines { chain }

test "a machine with a card from outside its hand isn't brought back" {
  deal = Deal.new(1, :monday)
  var kept = Diary.new()
  kept.keep_machine(deal.date(), chain([(:spring_mattress, :bedroom)]))
  expect kept.entry(deal).built == Machine.new()
}
