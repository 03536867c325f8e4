# The Getting Up Machine

A contraption card puzzle for the terminal. An inventor wants to get from his bed to the street
without waking. Lay gadget cards in his rooms, tie their triggers, and step through the morning to
see him tipped, trousered and fed, or buttered by mistake.

```text
  \ | /  ▗▄▟████████████ The Getting Up Machine - Monday, week 1 ████████████▙▄▖
 - ( ) - ┌ 1 Bedroom ───── 0 Clock 7:05 ────┬ 2 Bathroom ──────────────────────┐
  / | \  │ a Tipping Bed     ←0 7:02✓  /\_oz│ ·                                │
         │ g Boot Jack       ←a 7:03✓ (-.-) │ ·                                │
         │ f Trouser Hoist   ←g 7:05✗ /| |\ │ ·                                │
         │ ·                          ▄| |▄ → ·                                │

 7:05 The Trouser Hoist misfires.
 • Missing: boots off. The Boot Jack removed that at 7:03.
```

## Running it
It needs a terminal of at least 80 by 24.

    stet build
    tmp/main                          # Monday of a random week
    tmp/main --week 1 --day friday    # the same hand every time

To see the mishap above, run `tmp/main --week 1`, press Enter, type `a10g1af1g`, and press Space
four times. To win that day from the start, type `a10f1ag1fd1gb2dh3bi3hc3ie4c`, Space and Enter.

## Playing
Each card has needs, changes and a delay. It fires once, that many minutes after its trigger, which
is the clock or another gadget. A string goes through one wall or floor. If a need isn't met, the
gadget misfires, and still sets off whatever is tied to it. Gadgets in the same minute fire by room
number, and then from the top shelf down, as the Order line shows.

Monday leaves time for one long chain. Later days ask for more, allow less time, and may deal cards
that you don't need.

| Key | In the workshop |
|-|-|
| a to p, arrows | Pick a card |
| 1 to 4 | Lay it in that room, and then choose its trigger |
| t | Choose its trigger again: a card's letter, or 0 for the clock |
| - and + | Move it up or down a shelf |
| x | Take it back |
| Space | Run the morning. Then Space steps, ← steps back, Enter skips to the end and Esc returns |
| Tab | See all your cards at once |
| w | Hear him whisper a hint, which puts one card where the dealer had it |
| r, s | Deal the same day of the next week, or skip to the next day |
| u, ?, q | Undo, read the rules, quit |

## What's proved
- A gadget whose needs are all met when it fires makes all of its card's changes. With a need unmet,
  nothing changes but the mishap on its card.
- No gadget fires twice. Each fires its delay after its trigger, and none that's set off is skipped
  while he's asleep in the house with time left. They go by minute, room and shelf.
- No gadget puts trousers or socks on over boots, puts a shirt on over a coat or hat, or washes him
  in his trousers or shirt.
- A morning is judged a success just when he ends it in the street, asleep, dry and unbuttered, with
  all that the day asks for.
- Asked about some conditions, the trace of causes has each one that was missing. Each condition
  that it names was missing, and the gadget that it blames is the last that removed it. It blames
  none only if the condition never held.
- A card is on at most one shelf, in a room that it names.

That a hand can be won is checked on every deal, by running the dealer's own machine.

These are only tested: that the dealer finds a hand at all, and that a player could build its
machine; that a working gadget changes nothing besides what its card says; how far a string reaches;
following a trace from one misfire to the next, and what it says of gadgets that were late, loose or
unplayed; the wording of cards and reports; hints, undo, the screens and the keys.
