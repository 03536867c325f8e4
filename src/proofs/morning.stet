// A lemma on giving a morning more time.
part of morning

// More time keeps each win and its minute, and adds only wins that come after the old limit.
pub proof fn more_time_adds_only_later_wins(built: Machine, job: Job, longer: Job) {
  require longer.wants == job.wants and longer.last_minute >= job.last_minute

  spec short = Morning.new(built, job)
  spec long = Morning.new(built, longer)
  claim (short.ending(job) is :success)
    == (long.ending(longer) is :success and long.end_minute(longer) <= job.last_minute)
  claim if short.ending(job) is :success { long.end_minute(longer) == short.end_minute(job) }

  prove every step in 0..min(short.worlds.size, long.worlds.size) {
    short.worlds[step] == long.worlds[step]
  }
}
