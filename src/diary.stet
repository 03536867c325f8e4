// What the game remembers of each hand. This knows nothing about files.
import ./dealer { Date, Deal }
import ./machine { Machine }

pub data Entry { built: Machine = Machine.new() }

pub type Diary { pub readonly last_played: Date? = none, entries: Map<Date, Entry> = Map() }

pub fn Diary.new() -> Diary { Diary {} }

// A diary may come from a file, and dealing all of its hands to check it would take seconds. So an
// entry is checked here, where its hand is known, and what doesn't fit that hand is left out.
pub fn Diary.entry(self, deal: Deal) -> Entry {
  claim result.built.is_made_from(deal.hand)

  var entry = @written(deal.date())
  if not entry.built.has_only(deal.hand) { entry.built = Machine.new() }
  entry
}

fn Diary.written(self, date: Date) -> Entry { @entries.get(date) else Entry {} }

pub fn Diary.come_to(edit self, date: Date) { @last_played = date }

pub fn Diary.keep_machine(edit self, date: Date, built: Machine) {
  @entries[date] = Entry { built }
}
