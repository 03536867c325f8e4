// What the game remembers of each hand. This knows nothing about files.
import bytes { Bytes }
import ./dealer { Date, Deal }
import ./machine { Machine }

pub const max_stars = 3

pub type Stars = Int where 1 <= it <= max_stars

pub data Win { built: Machine, stars: Stars, minute: Int }

fn Win.beats(self, other: Win) -> Bool {
  @stars > other.stars or (@stars == other.stars and @minute < other.minute)
}

// What a win earned, when it was recorded.
pub data Verdict { win: Win, is_new_best: Bool }

pub data Entry { built: Machine = Machine.new(), hints: Size = 0, best: Win? = none }

pub type Diary { pub readonly last_played: Date? = none, entries: Map<Date, Entry> = Map() }

pub Diary is Bytes { is_saved = true }

pub fn Diary.new() -> Diary { Diary {} }

pub fn Diary.is_blank(self) -> Bool { @entries.is_empty() }

// A diary may come from a file, and dealing all of its hands to check it would take seconds. So an
// entry is checked here, where its hand is known, and what doesn't fit that hand is left out.
pub fn Diary.entry(self, deal: Deal) -> Entry {
  claim result.built.is_made_from(deal.hand)

  var entry = @written(deal.date())
  if not entry.built.has_only(deal.hand) { entry.built = Machine.new() }
  if entry.best is some(best) and deal.winning_minute(best.built) != best.minute {
    entry.best = none
  }

  entry
}

fn Diary.written(self, date: Date) -> Entry { @entries.get(date) else Entry {} }

pub fn Diary.come_to(edit self, date: Date) { @last_played = date }

pub fn Diary.keep_machine(edit self, date: Date, built: Machine) {
  @entries.get_or_insert(date, Entry {}).built = built
}

pub fn Diary.count_hint(edit self, date: Date) { @entries.get_or_insert(date, Entry {}).hints += 1 }

// Records the machine's win, or returns none if it doesn't win.
pub fn Diary.record_win(edit self, deal: Deal, built: Machine) -> Verdict? {
  minute = try deal.winning_minute(built)
  entry = @entry(deal)
  stars: Stars = if entry.hints > 0 { 1 } else if minute <= deal.par() { 3 } else { 2 }
  win = Win { built, stars, minute }
  is_new_best = entry.best.map(best => win.beats(best)) else true
  if is_new_best { @entries[deal.date()] = Entry { ..entry, best: win } }
  Verdict { win, is_new_best }
}
