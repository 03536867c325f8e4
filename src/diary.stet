// What the game remembers of each hand. This knows nothing about files.
import bytes { Bytes }
import ./dealer { Date, Deal }
import ./machine { Machine }
import ./morning { Morning }

pub const max_stars = 3

pub type Stars = Int where 1 <= it <= max_stars

pub data Win { built: Machine, stars: Stars, minute: Int }

fn Win.beats(self, other: Win) -> Bool {
  @stars > other.stars or (@stars == other.stars and @minute < other.minute)
}

spec fn Win.is_true_of(self, deal: Deal) -> Bool {
  morning = Morning.new(@built, deal.usual_job)
  @built.is_made_from(deal.hand)
    and morning.ending(deal.usual_job) is :success
    and morning.cues.get(morning.fired_count() - 1)?.minute == @minute
}

// What a win earned, when it was recorded.
pub data Verdict { win: Win, is_new_best: Bool }

pub data Entry { built: Machine = Machine.new(), hints: Size = 0, best: Win? = none }

// No hint is forgotten, and a best gives way only to a better one, which after a hint has one star.
pub spec fn Entry.may_become(self, later: Entry) -> Bool {
  if later.hints < @hints { return false }
  if later.best == @best { return true }
  new = later.best else return false
  if @hints > 0 and new.stars > 1 { return false }
  former = @best else return true
  new.stars > former.stars or (new.stars == former.stars and new.minute < former.minute)
}

pub type Diary { pub readonly last_played: Date? = none, entries: Map<Date, Entry> = Map() }

pub Diary is Bytes { is_saved = true }

pub fn Diary.new() -> Diary { Diary {} }

pub fn Diary.is_blank(self) -> Bool { @entries.is_empty() }

// A diary may come from a file, and dealing all of its hands to check it would take seconds. So an
// entry is checked here, where its hand is known, and what doesn't fit that hand is left out.
pub fn Diary.entry(self, deal: Deal) -> Entry {
  claim result.built.is_made_from(deal.hand)
  claim if result.best is some(best) { best.is_true_of(deal) }
  claim result.hints == @written(deal.date).hints

  var entry = Entry { ..@written(deal.date), built: @machine_for(deal) }
  if entry.best is some(best) and deal.winning_minute(best.built) != best.minute {
    entry.best = none
  }

  entry
}

pub fn Diary.machine_for(self, deal: Deal) -> Machine {
  built = @written(deal.date).built
  if built.has_only(deal.hand) { built } else { Machine.new() }
}

fn Diary.written(self, date: Date) -> Entry { @entries.get(date) else Entry {} }

pub spec fn Diary.differs_only_on(self, other: Diary, played: Date) -> Bool {
  every date: Date { date == played or @written(date) == other.written(date) }
}

pub spec fn Diary.differs_only_in_machine(self, other: Diary, played: Date) -> Bool {
  (one, another) = (@written(played), other.written(played))
  @differs_only_on(other, played) and one.hints == another.hints and one.best == another.best
}

pub fn Diary.come_to(edit self, date: Date) { @last_played = date }

pub fn Diary.keep_machine(edit self, date: Date, built: Machine) {
  @entries.get_or_insert(date, Entry {}).built = built
}

pub fn Diary.count_hint(edit self, date: Date) { @entries.get_or_insert(date, Entry {}).hints += 1 }

// Records the machine's win, or returns none if it doesn't win.
pub fn Diary.record_win(edit self, deal: Deal, built: Machine) -> Verdict? {
  spec morning = Morning.new(built, deal.usual_job)
  claim (result is not none)
    == (built.is_made_from(deal.hand) and morning.ending(deal.usual_job) is :success)
  claim if result is some(Verdict { win, is_new_best }) {
    before = (old self).entry(deal)
    win.built == built
      and win.is_true_of(deal)
      and (win.stars == 1) == (before.hints > 0)
      and (win.stars == 3) == (before.hints == 0 and win.minute <= deal.par())
      and is_new_best
        == (before.best is none
          or (before.best is some(best) and (win.stars, best.minute) > (best.stars, win.minute)))
      and @entry(deal) == if is_new_best { Entry { ..before, best: win } } else { before }
  }

  minute = try deal.winning_minute(built)
  entry = @entry(deal)
  stars: Stars = if entry.hints > 0 { 1 } else if minute <= deal.par() { 3 } else { 2 }
  win = Win { built, stars, minute }
  is_new_best = entry.best.map(best => win.beats(best)) else true
  if is_new_best { @entries[deal.date] = Entry { ..entry, best: win } }
  Verdict { win, is_new_best }
}
