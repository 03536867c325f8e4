// Runs a machine against the sleeper, and judges the result.
part proofs/morning

import ./machine { Machine }
import ./timetable { Cue, cues_of, has_no_repeats, is_in_order }
import ./world { Condition, Fact, World, dawn }

// What a day asks for. He wakes by himself once `last_minute` is over.
pub data Job { wants: List<Fact>, last_minute: Int }

pub fn Job.extended_by(self, minutes: Size) -> Job {
  Job { ..self, last_minute: @last_minute + minutes }
}

pub fn Job.goals(self) -> List<Condition> {
  claim every goal: Condition { result.has(goal) == @asks_for(goal) }

  [Condition.at(:street), :no(:awake)] + @looks()
}

pub spec fn Job.asks_for(self, goal: Condition) -> Bool {
  match goal {
    :at(place) => place == :street
    :yes(fact) => @wants.has(fact)
    :no(fact) => fact is :awake | :wet | :buttered
  }
}

// The state that he has to be in when he leaves.
pub fn Job.looks(self) -> List<Condition> {
  @wants.map(fact => Condition.yes(fact)) + [Condition.no(:wet), :no(:buttered)]
}

// A morning from start to finish. `cues` is the whole timetable, though the morning may end before
// all of it has fired. A *step* is a position in it: `worlds[step]` is how things stood just before
// that cue, and the last of `worlds` is how they were left.
pub type Morning { pub readonly cues: List<Cue>, pub readonly worlds: List<World> }
  claim 1 <= @worlds.size <= @cues.size + 1 and @worlds[0] == dawn
  claim is_in_order(@cues) and has_no_repeats(@cues)

  // Nothing changes but by a gadget's firing, which is judged on how things stand at that moment.
  claim every step in 0..@worlds.size - 1 {
    @worlds[step + 1] == @cues[step].card.fire(@cues[step].room(), @worlds[step])
  }

pub fn Morning.new(built: Machine, job: Job) -> Morning {
  claim result.cues == cues_of(built)
  claim terminates
  claim never panics

  // Gadgets fire for just as long as he's asleep in the house and there's time.
  claim every step in 0..result.fired_count() {
    goes_on(result.worlds[step]) and result.cues[step].minute <= job.last_minute
  }

  claim if result.cues.get(result.fired_count()) is some(next) {
    not goes_on(result.last_world()) or next.minute > job.last_minute
  }

  cues = cues_of(built)
  var worlds: List<World> = [dawn]
  for step, cue in cues {
    before = worlds[step]
    if not goes_on(before) or cue.minute > job.last_minute { break }
    worlds.push(cue.card.fire(cue.room(), before))
  }

  Morning { cues, worlds }
}

fn goes_on(world: World) -> Bool {
  claim result == (world.meets(:no(:awake)) and not world.meets(:at(:street)))

  not world.has(:awake) and world.place != :street
}

pub fn Morning.fired_count(self) -> Size { @worlds.size - 1 }

pub fn Morning.last_world(self) -> World { @worlds[@fired_count()] }

// The needs that weren't met when the gadget at this step fired.
pub fn Morning.missing_at(self, step: Size) -> List<Condition> {
  require step < @fired_count()
  claim every need: Condition {
    result.has(need)
      == (@cues[step].card.needs(@cues[step].room()).has(need) and not @worlds[step].meets(need))
  }

  claim result.is_empty() == @cues[step].card.can_work(@cues[step].room(), @worlds[step])

  cue = @cues[step]
  cue.card.needs(cue.room()).filter(need => not @worlds[step].meets(need))
}

pub fn Morning.worked(self, step: Size) -> Bool {
  require step < @fired_count()
  claim result
    == every need in @cues[step].card.needs(@cues[step].room()) { @worlds[step].meets(need) }

  @missing_at(step).is_empty()
}

pub fn Morning.unmet_goals(self, job: Job) -> List<Condition> {
  job.goals().filter(goal => not @last_world().meets(goal))
}

pub type Ending = success | not_presentable | woken | overslept

pub fn Morning.ending(self, job: Job) -> Ending {
  spec last = @last_world()
  claim (result is :success)
    == (last.place == :street
      and not (last.has(:awake) or last.has(:wet) or last.has(:buttered))
      and every fact in job.wants { last.has(fact) })
  claim (result is :woken) == last.has(:awake)
  claim (result is :overslept) == (not last.has(:awake) and last.place != :street)

  if @last_world().has(:awake) { return :woken }
  if @last_world().place != :street { return :overslept }
  if @unmet_goals(job).is_empty() { :success } else { :not_presentable }
}

// The minute at which he leaves or wakes.
pub fn Morning.end_minute(self, job: Job) -> Int {
  if goes_on(@last_world()) { job.last_minute + 1 } else { @cues[@fired_count() - 1].minute }
}
