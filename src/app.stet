// The state of the game, and what the player can do to it. This knows nothing about the screen.
import ./cards { Card }
import ./dealer { Date, Day, Deal }
import ./diary { Diary, Entry, Verdict }
import ./machine { Direction, Machine, Refusal, Trigger }
import ./morning { Job, Morning, more_time_adds_only_later_wins }
import ./timetable { cues_of, is_timetable_of }
import ./world { Place }

const lie_in_minutes = 10

pub type Mode =
  | building
  | tying  // choosing what sets off the selected card
  | watching(Replay)
  | reading_rules
  | reading_cards
  | reading_diary(DiaryPage)

// Dealing is too slow to repeat for each frame, so the page holds its week's deals.
pub data DiaryPage { picked: Date, deals: List<Deal> }

fn DiaryPage.new(picked: Date) -> DiaryPage {
  DiaryPage { picked, deals: Day.all.map(day => Deal.new(Date(picked.week, day))) }
}

// How a run of the morning counted. A win that needed the lie-in earns no stars.
pub type Outcome = lost | won(Verdict) | won_by_lie_in

// A morning's pages, in order. There's a step for each gadget that fired.
pub type Page = dawn | step(Size) | ending(Outcome)

// `outcome` is none until the last page is first reached, which is when a win is recorded.
pub data Replay { morning: Morning, page_number: Size = 0, outcome: Outcome? = none }

pub fn Replay.last_page_number(self) -> Size { @morning.fired_count() + 1 }

pub fn Replay.page(self) -> Page {
  if @page_number == 0 { return :dawn }
  if @page_number < @last_page_number() { return :step(@page_number - 1) }
  :ending(@outcome else panic("reaching the last page settles the outcome"))
}

// What undo brings back.
data Snapshot { deal: Deal, built: Machine, selected: Size } where selected < deal.hand.size

pub type App {
  pub readonly deal: Deal,
  pub readonly built: Machine,
  pub readonly diary: Diary,
  pub readonly is_lie_in: Bool,
  // What mornings are run on: the deal's usual job, plus any lie-in.
  pub readonly job: Job,
  pub readonly selected: Size = 0,
  pub readonly mode: Mode = :building,
  // Why the last key did nothing, or what else it did.
  pub readonly notice: Text = "",
  pub readonly why_unsaved: Text? = none,
  past: List<Snapshot> = [],
}
  claim @selected < @deal.hand.size

  // The machine has only cards that were dealt, now and after any undo.
  claim @built.is_made_from(@deal.hand)
  claim every snapshot in @past { snapshot.built.is_made_from(snapshot.deal.hand) }

  // The diary is never behind the game.
  claim @diary.last_played == @deal.date and @diary.machine_for(@deal) == @built

  // Whatever is done with one hand, the others stay as they were, and its own record only improves.
  claim every pub method { @diary.differs_only_on(old @diary, (old @deal).date) }
  claim every pub method {
    (old @diary).entry(old @deal).may_become(@diary.entry(old @deal))
  }

  // A lie-in adds just ten minutes to the day's job, and lasts for the whole game.
  claim @job.wants == @deal.usual_job.wants
  claim @job.last_minute == @deal.usual_job.last_minute + if @is_lie_in { 10 } else { 0 }
  claim every pub method { @is_lie_in == old @is_lie_in }

  // The morning that's shown is that of the machine in the house, on this day's job.
  claim if @mode is :watching(replay) {
    replay.morning == Morning.new(@built, @job) and replay.page_number <= replay.last_page_number()
  }

  claim if @mode is :watching(replay) { is_timetable_of(@built, replay.morning.cues) }

  // Its last page always has an outcome.
  claim if @mode is :watching(replay) and replay.page_number == replay.last_page_number() {
    replay.outcome is not none
  }

pub fn App.new(date: Date, take kept: Diary = Diary.new(), is_lie_in: Bool = false) -> App {
  claim result.is_lie_in == is_lie_in

  deal = Deal.new(date)
  kept.come_to(date)
  App { built: kept.machine_for(deal), job: job_for(deal, is_lie_in), deal, diary: kept, is_lie_in }
}

fn job_for(deal: Deal, is_lie_in: Bool) -> Job {
  if is_lie_in { deal.usual_job.extended_by(lie_in_minutes) } else { deal.usual_job }
}

pub proof fn lie_in_keeps_every_win(state: App, built: Machine) {
  spec morning = Morning.new(built, state.job)
  claim if state.deal.winning_minute(built) is some(minute) {
    morning.ending(state.job) is :success and morning.end_minute(state.job) == minute
  }

  more_time_adds_only_later_wins(built, state.deal.usual_job, state.job)
}

pub fn App.card(self) -> Card { @deal.hand[@selected] }

pub fn App.entry(self) -> Entry { @diary.entry(@deal) }

pub fn App.clear_notice(edit self) { @notice.clear() }

pub fn App.set_why_unsaved(edit self, take reason: Text?) { @why_unsaved = reason }

pub fn App.back_to_building(edit self) { @mode = :building }

pub fn App.open_rules(edit self) { @mode = :reading_rules }

pub fn App.spread_cards(edit self) { @mode = :reading_cards }

pub fn App.open_diary(edit self, picked: Date) { @mode = :reading_diary(DiaryPage.new(picked)) }

// Does nothing if the week has no day at that position.
pub fn App.pick_day(edit self, position: Int) {
  if edit @mode is :reading_diary(page) and Day.all.get(position) is some(day) {
    page.picked.day = day
  }
}

// Does nothing if the hand has no card at that position.
pub fn App.select(edit self, position: Int) {
  if 0 <= position < @deal.hand.size { @selected = position }
}

// Lays the selected card, and goes on to ask for its trigger if it has none.
pub fn App.lay(edit self, room: Place) {
  card = @card()
  if @try_edit((edit built) => built.lay(card, room)) and @built.trigger_of(card) is none {
    @mode = :tying
  }
}

pub fn App.start_tying(edit self) {
  card = @card()
  if @built.shelf_of(card) is none { @refuse(:not_laid(card)) } else { @mode = :tying }
}

pub fn App.tie(edit self, trigger: Trigger) {
  card = @card()
  if @try_edit((edit built) => built.tie(card, trigger)) { @mode = :building }
}

pub fn App.take_back(edit self) {
  card = @card()
  _ = @try_edit((edit built) => built.take_back(card))
}

pub fn App.shift(edit self, direction: Direction) {
  card = @card()
  _ = @try_edit((edit built) => built.shift(card, direction))
}

pub fn App.start_morning(edit self) {
  @mode = :watching(Replay { morning: Morning.new(@built, @job) })
}

// Does nothing if the morning has no such page.
pub fn App.turn_to(edit self, page_number: Int) {
  // An outcome is settled just once, on the last page. After a hint, it has at most one star.
  claim if old @mode is :watching(before)
      and @mode is :watching(after)
      and after.outcome != before.outcome {
    before.outcome is none
      and after.page_number == after.last_page_number()
      and if after.outcome is some(:won(verdict)) {
        (old self).entry().hints == 0 or verdict.win.stars == 1
      }
  }

  if edit @mode is :watching(replay) and 0 <= page_number <= replay.last_page_number() {
    replay.page_number = page_number
    if page_number == replay.last_page_number() and replay.outcome is none {
      replay.outcome = match @diary.record_win(@deal, @built) {
        some(verdict) => Outcome.won(verdict)
        none if replay.morning.ending(@job) is :success => Outcome.won_by_lie_in
        none => Outcome.lost
      }
    }
  }
}

// A machine that already wins is left alone, and that doesn't count as a hint.
pub fn App.take_hint(edit self) {
  claim if Morning.new(old @built, old @job).ending(old @job) is :success {
    identical(self, App { ..old self, notice: "He smiles in his sleep. Press Space to run it." })
  }

  claim @entry().hints == (old self).entry().hints + if @built == old @built { 0 } else { 1 }

  if Morning.new(@built, @job).ending(@job) is :success {
    @notice = "He smiles in his sleep. Press Space to run it."
    return
  }

  before = @built
  @follow_dealer()
  if @built != before { @diary.count_hint(@deal.date) }
}

// Makes the machine one card more like the dealer's, going in the order that its gadgets fire.
fn App.follow_dealer(edit self) {
  claim @deal == old @deal and @diary.differs_only_in_machine(old @diary, @deal.date)

  solution = @deal.solution
  for cue in cues_of(solution) {
    gadget = solution.shelves[cue.shelf] else panic("a cue's shelf holds its gadget")
    if @built.shelves[cue.shelf] == gadget { continue }

    _ = @try_edit((edit built) => built.place(cue.shelf, gadget))
    @select(@deal.hand.find(cue.card) else panic("the solution is made from the hand"))
    @notice = "He mumbles, \"{cue.card.title()}... {cue.room().title}...\""
    return
  }

  for position, card in copy @deal.hand {
    if solution.shelf_of(card) is none and @built.shelf_of(card) is not none {
      @select(position)
      @take_back()
      @notice = "He mumbles, \"No {card.title()}...\""
      return
    }
  }

  panic("a machine that's just like the dealer's wins")
}

pub fn App.bring_back_best(edit self) {
  match @entry().best {
    none => @notice = "There's no best for this hand yet."
    some(best) if best.built == @built => @notice = "Your best machine is already in the house."
    some(best) => {
      @remember()
      @set_machine(best.built)
      @notice = "Your best machine is back."
    }
  }
}

pub fn App.redeal(edit self) { @go_to(@deal.date.week_later()) }

pub fn App.next_day(edit self) { @go_to(@deal.date.day_later()) }

pub fn App.play(edit self, date: Date) {
  if date == @deal.date { @mode = :building } else { @go_to(date) }
}

pub fn App.undo(edit self) {
  if @past.pop() is some(snapshot) {
    if snapshot.deal == @deal { @set_machine(snapshot.built) }
    @resume(snapshot.deal)
    @selected = snapshot.selected
  } else {
    @notice = "There's nothing to undo."
  }
}

// Leaves this hand for another, as one step of undo.
fn App.go_to(edit self, date: Date) {
  @remember()
  @resume(Deal.new(date))
}

// Opens the workshop on a hand, with its machine as it was left.
fn App.resume(edit self, take deal: Deal) {
  @diary.come_to(deal.date)
  self = App {
    built: @diary.machine_for(deal),
    job: job_for(deal, @is_lie_in),
    deal,
    diary: @diary,
    is_lie_in: @is_lie_in,
    why_unsaved: @why_unsaved,
    past: replace(edit @past, []),
  }
}

fn App.remember(edit self) {
  @past.push(Snapshot { deal: @deal, built: @built, selected: @selected })
}

// Makes a change to the machine and returns true, or says why it can't be made.
fn App.try_edit(edit self, change: fn(edit Machine) fails Refusal) -> Bool {
  var changed = @built
  change(edit changed) catch refusal {
    @refuse(refusal)
    return false
  }

  if changed != @built { @remember() }
  @set_machine(changed)
  true
}

fn App.set_machine(edit self, take built: Machine) {
  proved require built.is_made_from(@deal.hand)

  // A morning belongs to the machine that ran it.
  if @mode is :watching(_) { @mode = :building }
  @built = built
  @diary.keep_machine(@deal.date, built)
}

fn App.refuse(edit self, refusal: Refusal) {
  card = @card()
  @notice = match refusal {
    :wrong_room => "The {card.title()} goes only in the {card.rooms_text()}."
    :room_is_full => "That room's shelves are full."
    :not_laid(other) => "Lay the {other.title()} in a room first."
    :own_trigger => "A gadget can't set itself off."
    :out_of_reach => "That's too far. A string crosses only one wall or floor."
  }
}
