import ./machines { chain }

test "a machine with a card from outside its hand isn't brought back" {
  deal = Deal.new(Date(1, :monday))
  var kept = Diary.new()
  kept.keep_machine(deal.date, chain([(:spring_mattress, :bedroom)]))
  expect kept.entry(deal).built == Machine.new()
}

test "a best that doesn't win its hand in its minute isn't shown" {
  deal = Deal.new(Date(1, :monday))
  (built, minute) = each((deal.solution, 7), (Machine.new(), 27))
  var kept = Diary.new()
  kept.entries[deal.date] = Entry { hints: 2, best: Win { built, stars: 3, minute } }
  expect kept.entry(deal) == Entry { hints: 2 }
}
