// The state of the game, and what the player can do to it. This knows nothing about the screen.
import ./cards { Card }
import ./dealer { Day, Deal, Week }
import ./machine { Direction, Machine, Refusal, Trigger }
import ./morning { Morning }
import ./world { Place }

pub type Mode =
  | building
  | tying  // choosing what sets off the selected card
  | watching(Replay)

// Page 0 is dawn. Then there's a page for each gadget that fired, and one for the ending.
pub data Replay { morning: Morning, page: Size = 0 }

pub fn Replay.last_page(self) -> Size { @morning.fired_count() + 1 }

pub type App {
  pub readonly deal: Deal,
  pub readonly built: Machine = Machine.new(),
  pub readonly selected: Size = 0,
  pub readonly mode: Mode = :building,
  // Why the last key did nothing, or what else it did.
  pub readonly notice: Text = "",
}
  claim @selected < @deal.hand.size

pub fn App.new(week: Week, day: Day) -> App { App { deal: Deal.new(week, day) } }

pub fn App.card(self) -> Card { @deal.hand[@selected] }

pub fn App.clear_notice(edit self) { @notice.clear() }

pub fn App.back_to_building(edit self) { @mode = :building }

// Does nothing if the hand has no card at that position.
pub fn App.select(edit self, position: Int) {
  if 0 <= position < @deal.hand.size { @selected = position }
}

// Lays the selected card, and goes on to ask for its trigger if it has none.
pub fn App.lay(edit self, room: Place) {
  card = @card()
  if @try_edit((edit built) => built.lay(card, room)) and @built.trigger_of(card) is none {
    @mode = :tying
  }
}

pub fn App.start_tying(edit self) {
  card = @card()
  if @built.shelf_of(card) is none { @refuse(:not_laid(card)) } else { @mode = :tying }
}

pub fn App.tie(edit self, trigger: Trigger) {
  card = @card()
  if @try_edit((edit built) => built.tie(card, trigger)) { @mode = :building }
}

pub fn App.take_back(edit self) {
  card = @card()
  _ = @try_edit((edit built) => built.take_back(card))
}

pub fn App.shift(edit self, direction: Direction) {
  card = @card()
  _ = @try_edit((edit built) => built.shift(card, direction))
}

pub fn App.start_morning(edit self) {
  @mode = :watching(Replay { morning: Morning.new(@built, @deal.job) })
}

// Does nothing if the morning has no such page.
pub fn App.turn_to(edit self, page: Int) {
  if edit @mode is :watching(replay) and 0 <= page <= replay.last_page() { replay.page = page }
}

// Makes a change to the machine and returns true, or says why it can't be made.
fn App.try_edit(edit self, change: fn(edit Machine) fails Refusal) -> Bool {
  var changed = @built
  change(edit changed) catch refusal {
    @refuse(refusal)
    return false
  }

  @built = changed
  true
}

fn App.refuse(edit self, refusal: Refusal) {
  card = @card()
  @notice = match refusal {
    :wrong_room => "The {card.title()} goes only in the {card.rooms_text()}."
    :room_is_full => "That room's shelves are full."
    :not_laid(other) => "Lay the {other.title()} in a room first."
    :own_trigger => "A gadget can't set itself off."
    :out_of_reach => "That's too far. A string goes through only one wall or floor."
  }
}
