// Diaries for tests of the file to save and read.
import ./dealer { Date, Deal }
import ./diary { Diary }
import ./diary_file { DiaryFile }

pub const deal = Deal.new(Date(1, :monday))

// A diary with a best, and a hint on each of so many other hands.
pub fn sample(hands: Size) -> Diary {
  var kept = Diary.new()
  kept.come_to(deal.date)
  kept.keep_machine(deal.date, deal.solution)
  _ = kept.record_win(deal, deal.solution)
  for week in 0..hands { kept.count_hint(Date(u32(week), :friday)) }
  kept
}

pub const small = sample(1)

// This one takes several of the disk's blocks.
pub const large = sample(300)

pub const versions = [small, sample(2), large]

pub type Version = Int where 0 <= it <= 2

pub fn write(kept: Diary) {
  var file = DiaryFile.open("diary")
  file.save(kept)
}
