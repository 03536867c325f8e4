// The styles and small pieces of text that the screens share. Nothing is told by color alone.
import extra/tui { Run, Style }
import ./cards { Card }
import ./diary { Stars, Win, max_stars }
import ./world { Condition }

pub const plain = Style {}
pub const faint = Style { dim: true }
pub const strong = Style { bold: true }
pub const chosen = Style { reverse: true }
pub const key = Style { color: :cyan, bold: true }
pub const good = Style { color: :green }
pub const bad = Style { color: :red, bold: true }
pub const warm = Style { color: :yellow }

pub fn run(text: Str, style: Style = plain) -> Run { Run { text, style } }

// The clock sets the machine off at 7:00.
pub fn time_of_day(minute: Int) -> Text { "{7 + minute / 60}:{(minute % 60).zero_pad(2)}" }

pub fn star_row(stars: Stars) -> Text { "★".repeat(stars) + "☆".repeat(max_stars - stars) }

pub fn score(win: Win) -> Text { "{star_row(win.stars)} at {time_of_day(win.minute)}" }

// The key that picks the card at this position in a hand.
pub fn letter_at(position: Size) -> Char { Char(u8('a' + position)) }

pub fn letter_of(hand: [Card], card: Card) -> Char {
  letter_at(hand.find(card) else panic("only a card from the hand is shown"))
}

pub fn labels(conditions: [Condition]) -> Text {
  conditions.map(condition => condition.label()).join(", ")
}

expect time_of_day(0) == "7:00" and time_of_day(9) == "7:09" and time_of_day(61) == "8:01"
expect letter_at(0) == 'a' and letter_at(15) == 'p'
