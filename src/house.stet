// Draws the house with its front off: the gadgets on their shelves, and the sleeper.
import extra/tui { Frame, Run, Style }
import ./cards { Card }
import ./machine { Gadget, Machine, room_of, shelves_per_room }
import ./sleeper
import ./styles { letter_of, run, time_of_day }
import ./timetable { Cue, cues_of }
import ./world { Place, World, dawn, house_rooms }

pub const columns = 80
pub const rows = 12

const street_width = 9
const room_width = 35
const room_height = shelves_per_room + 1

// A moment to draw. `results` says whether each gadget that has fired so far worked.
pub data Scene {
  now: World = dawn,
  minute: Int = 0,
  results: List<Bool> = [],
  spotlight: Card? = none,
  dimmed: List<Card> = [],
}

const shell = [
  "         ▗▄▟█████████████████████████████████████████████████████████████████▙▄▖",
  "         ┌──────────────────────────────────┬──────────────────────────────────┐",
  "         │                                  │                                  │",
  "         │                                  │                                  │",
  "         │                                  │                                  │",
  "         │                                  →                                  │",
  "         ├──────────────────────────────────┼───────────────────────────── ↓ ──┤",
  "         │                                  │                                  │",
  "         │                                  │                                  │",
  "         │                                  │                                  │",
  "         │                                  ←                                  │",
  "═════════╧══════════════════════════════════╧══════════════════════════════════╛",
]

pub fn draw(edit frame: Frame, title: Str, hand: [Card], built: Machine, scene: Scene) {
  for row, line in shell { frame.put(0, row, line, styles.faint) }
  for row, line in [`  \ | /  `, ` - ( ) - `, `  / | \  `] { frame.put(0, row, line, styles.warm) }
  frame.put(street_width + room_width - title.size / 2 - 1, 0, " {title} ", styles.strong)
  for row in rows - 4..rows - 1 {
    frame.put(street_width, row, if scene.now.has(:door_open) { " " } else { "▐" }, styles.warm)
  }

  for position, room in house_rooms {
    frame.put(left_of(room), top_of(room) - 1, " {position + 1}", styles.key)
    frame.append(" {room.title} ", styles.strong)
  }

  frame.put(left_of(:bedroom) + 16, top_of(:bedroom) - 1, " 0", styles.key)
  frame.append(" Clock {time_of_day(scene.minute)} ", styles.warm)

  cues = cues_of(built)
  for shelf, slot in built.shelves {
    room = room_of(shelf)
    label = if slot is some(gadget) {
      shelf_label(gadget, hand, cues, scene)
    } else {
      [run("·", styles.faint)]
    }

    frame.put_row(left_of(room) + 1, top_of(room) + shelf % shelves_per_room, label)
  }

  place = scene.now.place
  sleeper.draw(edit frame, left_of(place) + room_width - 8, top_of(place), scene.now)
}

fn left_of(place: Place) -> Int { street_width + 1 + place.side * room_width }

fn top_of(place: Place) -> Int { 2 + (1 - place.floor) * room_height }

// Such as "c Trouser Hoist  ←a 7:04✓", for card c, which card a sets off.
fn shelf_label(gadget: Gadget, hand: [Card], cues: [Cue], scene: Scene) -> List<Run> {
  card = gadget.card
  is_dimmed = scene.dimmed.has(card)
  step = cues.find_where(cue => cue.card == card)
  body: Style = if scene.spotlight == card {
    styles.chosen
  } else if is_dimmed {
    styles.faint
  } else {
    styles.plain
  }

  [
    run("{letter_of(hand, card)} ", if is_dimmed { styles.faint } else { styles.key }),
    run(card.title().pad_end(15), body),
    match gadget.trigger {
      some(:clock) => run(" ←0 ")
      some(:gadget(puller)) => run(" ←{letter_of(hand, puller)} ")
      none => run(" ←? ", styles.bad)
    },
    if step is some(at) {
      run(time_of_day(cues[at].minute), styles.warm)
    } else {
      run("idle", styles.bad)
    },
    match step.map(at => scene.results.get(at)) {
      some(some(true)) => run("✓", styles.good)
      some(some(false)) => run("✗", styles.bad)
      else => run("")
    },
  ]
}
