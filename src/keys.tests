// Keys for tests to type.
import ./cards { Card }
import ./dealer { Date }
import ./machine { Gadget, Machine, room_of }
import ./styles

pub const escape = "\x1b"
pub const up = "\x1b[A"
pub const down = "\x1b[B"
pub const right = "\x1b[C"
pub const left = "\x1b[D"
pub const backspace = "\x7f"
pub const ctrl_c = "\x03"

// This hand has these cards:
//
//     a Tipping Bed   b Roller Rug   c Toy Railway   d Swinging Boot   e Revolving Door
//     f Trouser Hoist   g Boot Jack   h Toaster   i Buttering Arm
pub const first_monday = Date(1, :monday)

// These build machines that win it at 7:20 (a single chain), at 7:08 (par) and at 7:06.
pub const slow = "a10f1ag1fd1gb2dh3bi3hc3ie4c"
pub const level = "a10b10f20g2ac20h3fd3hi4he4h"
pub const quick = "a10b10g2bc20f20h3fd3gi4de4d"

// Takes back all of its cards.
pub const clear = "axbxcxdxexfxgxhxix"

// This hand's time limit is 7:15, or 7:25 in a lie-in.
pub const first_friday = Date(1, :friday)

// These build machines for it that have the Revolving Door due at 7:25 and at 7:26.
pub const just_in_lie_in = "b10i10a1ih2io2hf1oj2oc2fk3cl3ke3ld3em4dn4dp4ng4p"
pub const just_after_lie_in = "i10b1ih2ba1hf1ao2fj2oc2jl3ck3cd3lm4ln4lp4mg4p"

// The keys that lay each card of a machine whose shelves have no gaps, and then tie them all.
pub fn keys_to_build(target: Machine, hand: [Card]) -> Text {
  var laying = "", tying = ""
  for shelf, slot in target.shelves {
    Gadget { card, trigger: some(trigger) } = slot else continue
    letter = styles.letter_of(hand, card)
    laying.add("{letter}{Int(room_of(shelf)) + 1}\r")
    tying.add(match trigger {
      :clock => "{letter}t0"
      :gadget(puller) => "{letter}t{styles.letter_of(hand, puller)}"
    })
  }

  laying + tying
}
