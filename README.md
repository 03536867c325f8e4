# The Getting Up Machine

This is a card puzzle that you play in a terminal. An inventor wants to get from his bed to the
street without waking. You lay gadget cards in his rooms, tie their triggers together, and step
through the morning to see him tipped, trousered and fed, or buttered by mistake. When something
goes wrong, the game traces it back to its cause.

```text
  \ | /  ▗▄▟████████████ The Getting Up Machine - Monday, week 1 ████████████▙▄▖
 - ( ) - ┌ 1 Bedroom ───── 0 Clock 7:05 ────┬ 2 Bathroom ──────────────────────┐
  / | \  │ a Tipping Bed     ←0 7:02✓  /\_oz│ ·                                │
         │ g Boot Jack       ←a 7:03✓ (-.-) │ ·                                │
         │ f Trouser Hoist   ←g 7:05✗ /| |\ │ ·                                │
         │ ·                          ▄| |▄ → ·                                │

 7:05 The Trouser Hoist misfires.
 • Missing: boots off. The Boot Jack removed that at 7:03.
```

## Building it
Run `stet build` in this folder, which writes the game to `tmp/main`. The game needs a terminal of
at least 80 by 24.

## Winning your first morning
This starts Monday of week 1 with an empty house, and saves nothing:

    tmp/main --no-diary --week 1

1. Press Enter to close the rules.
2. Type `a10`. That picks card a, the Tipping Bed, lays it in room 1, and ties it to the clock, 0.
3. Type `f1a`. That lays the Trouser Hoist in the same room, and ties it to the bed.
4. Type `g1fd1gb2dh3bi3hc3ie4c` to add the other seven cards to the chain.
5. Press Space to run the morning. Press Space again for each step, or Enter to skip to the end.

The last page says:

```text
 7:20 He strolls off to work, dressed and fast asleep. It works!
 ★★☆ 2 stars, 12 minutes over par. A new best!
```

Press Enter for Tuesday, Esc to try for a quicker machine, or q to quit.

To see the mishap at the top of this page, start the game again in the same way, press Enter, type
`a10g1af1g`, and press Space four times.

## Playing
He goes from the Bedroom through the Bathroom, the Kitchen and the Hall to the street. You win if
he's out within the day's time limit, asleep, and with all that the day asks for.

Each card has needs, changes and a delay. It fires once, that many minutes after its trigger, which
is the clock or another gadget. The clock stands in the Bedroom, and pulls its strings at 7:00. A
string goes through at most one wall or floor. If a need isn't met, the gadget misfires, and still
sets off whatever is tied to it. Gadgets in the same minute fire by room number, and then from the
top shelf down, as the Order line shows.

He can be washed only while he has no garment on. Earmuffs don't count.

Monday leaves time for one long chain. Later days ask for more, leave less time to spare, and may
deal cards that you don't need.

| Key | In the workshop |
|-|-|
| a to p, arrows | Pick a card |
| 1 to 4 | Lay it in that room, and then choose its trigger |
| t | Choose its trigger again: a card's letter, or 0 for the clock |
| - and + | Move it up or down a shelf |
| x | Take it back |
| Space | Run the morning. Then Space steps, ← steps back, Enter skips to the end and Esc returns |
| Tab | See all your cards at once |
| w | Hear him whisper a hint, which puts one card where the dealer had it. If your machine would already win, he only smiles |
| v | Bring back the machine of your best win |
| y | Open the diary. Then ↑ and ↓ pick a day, ← and → turn the week, Enter plays and Esc returns |
| r, s | Deal the same day of the next week, or skip to the next day |
| u, ?, q | Undo, read the rules, quit |

## Stars and the diary
Par is the minute at which the dealer's machine gets him out. A win is recorded when you reach the
morning's last page. It earns three stars at par or sooner, and two if it's later.

**A hint costs stars for good.** Once one has changed your machine, every later win on that hand
earns one star, even after an undo or a restart. Stars that you'd already won stay, and his smile is
free.

For each hand, the diary keeps the machine as you left it, the hints you took and your best: the win
with the most stars, and then the earliest minute. Each change is saved as it's made, but undo's
steps aren't.

## A lie-in
With `--lie-in`, he sleeps ten minutes longer on every hand, and the title on the roof says so. It
goes with any other option, and the cards, the pars and your diary are the usual ones.

Stars and bests still go by the usual limit, so that a best wins in any game. If he's out by then,
the win counts as ever. If he needs the extra minutes, it still works and leads on to the next day,
but it earns no stars. The diary keeps the machine, so you can come back and make it quicker.

## Options
With no options, the game opens on the hand that was last in play, or else on Monday of a random
week. It keeps your diary in `~/.getting-up-diary`.

| Option | What it does |
|-|-|
| `--week 1` | Starts in that week, on Monday unless you name a day. The same week and day always bring the same hand. |
| `--day friday` | Starts on that day of the week that the game would have opened in. |
| `--diary FILE` | Keeps the diary in that file. |
| `--no-diary` | Keeps the diary only until you quit. |
| `--lie-in` | Gives you ten more minutes on every hand, until you quit. |

When you quit, by q or Ctrl-C, the game prints the options that deal the hand in play again.

## Trouble with the diary's file
If the diary can't be read, is damaged or isn't a diary, or another running game has it, the game
says so, leaves the file alone and exits with 1. If it can't be saved, you play on, the workshop and
a win's last page warn you, and each change tries again. So does quitting, which says on standard
error if the diary still wasn't saved, and why.

If you copy or move a backup, or anything else, over the diary during play, the game leaves it alone
and warns you. It saves over only a blank diary, or one that's just what it last saved. The limit is
that a copy which lands in the very middle of a save can go unnoticed, and be written over.

A file with other text before or after a diary, or with two joined, is refused. But a kill or a
power cut can leave a diary, a gap and a spare copy, or scraps of them, and that has to open. So the
rule is that **a file which looks just like an unfinished save is taken for one**: its last whole
diary opens, and the next save erases the rest. That can happen to:
- two diaries that are joined with a blank line between, or of which the first is damaged
- lines that could be scraps of a diary, such as single words, if they're in such a file, or in one
  that a kill or a power cut left

## What's proved
`stet prove` checks the proofs of the rules below.

### Gadgets and mornings
- A gadget whose needs are all met when it fires makes all of its card's changes, and no others.
  With a need unmet, nothing changes but the mishap on its card, and that only if he's in its room.
- He never skips a room or goes back to one.
- No gadget fires twice. Each fires its delay after its trigger, and none that's set off is skipped
  while he's asleep in the house with time left. They go by minute, room and shelf.
- However the strings are tied, working out the morning comes to an end without a crash.
- No gadget puts trousers or socks on over boots, puts a shirt on over a coat or hat, or washes him
  in his socks, trousers, shirt, boots, coat or hat.
- A morning is judged a success just when he ends it in the street, asleep, dry and unbuttered, with
  all that the day asks for.

### Machines
- After any move, hint or undo, the machine has only cards from the hand. Each is on one shelf, in a
  room that it names. Each string comes from the clock or another laid gadget, through at most one
  wall or floor.
- Any such machine, and so the dealer's, can be built from an empty house by laying, shifting and
  tying its cards.
- If the machine would win, a hint changes nothing but the bottom line's message: not the machine,
  the picked card or what undo brings back.
- The morning that you watch is run on the machine in the house, with that day's goals and time
  limit, including any lie-in.

### A lie-in
- However you come to a hand, its time limit is exactly ten minutes later than usual, and its goals
  are the same. Without a lie-in, the limit is the usual one. No move starts or ends a lie-in.
- A machine that wins without a lie-in wins with one, in the same minute. Any other win in a lie-in
  comes after the usual limit.
- The diary's rules below judge a win by the usual limit, so one that needs the lie-in is never
  recorded.

### The diary, while a game is running
- After any move, hint or undo, it has the hand in play and the machine that's in the house.
- No move changes the machine, best or hints of any hand but the one that you were playing.
- A hand's best gives way only to a win with more stars, or with as many and an earlier minute.
- A best's machine is made from that hand, and wins it in the best's minute. For a best that came
  from a file, that's because it's checked each time that it's looked up.
- Asking for a hint counts as one just when it changes the machine, and no move takes one back. After
  one, no new win or best on that hand has more than one star.
- A recorded win earns one star after a hint, and otherwise three at par or sooner, or else two. It
  becomes the best just when it's better.

### Reports
- A step's headline begins with that gadget's minute and name.
- A misfire's report names every need that was unmet. The last report names every goal that was
  missed, or if a gadget woke him, that he wasn't asleep.

### The causes that the game finds for a report
- Whatever it calls missing really was. It blames the gadget that last removed it, by name and
  minute, and blames none only if the condition never held.
- It follows up each misfire behind a cause, with all of that gadget's unmet needs.
- When it finds that a gadget misfired, is late, hangs on a loose string or a loop, or is still in
  your hand, that's so, and that gadget's card does supply what was missing.
- It's right when it finds that no gadget in a room moves him on, that only a misfire could supply
  something, or that no card in the hand could, even by misfiring.

### What the proofs leave out
The proofs take what's printed on the cards as given. They don't cover how a minute or a condition is
spelled, or what's drawn on the screen. Nor do they rule out a crash anywhere but in working out the
morning: in a deal, a move, a hint, a report, a screen or a save, for example.

## What's checked as it runs
That a hand can be won is checked on every deal, by running the dealer's own machine. If that
failed, the game would panic rather than deal the hand.

## What's only tested
`stet test --scripts` runs the tests.

These stand next to the proofs above, but are only tested:
- that the keys make the moves that build a machine
- how a hint changes a machine that wouldn't win, and that no other move counts as a hint
- that `--lie-in` starts a lie-in, and that the cards and par stay the same in one
- that leaving a hand keeps its machine as it was
- that the last page records a win, and that par is the dealer's minute
- that a report tells just the causes that were found, in the right words

A plain model of the morning (src/model.tests) is compared with the game on dealt hands, with
machines that are some random moves away from the dealer's. That covers:
- each sentence of each report, and which paragraph it stands under
- on each page, the Order line, the clock, the day's goals, each shelf's trigger, time and tick, the
  Now panel, and the whole report, as it's scrolled through
- that only a win leads on to the next day
- the same pages in a lie-in, and which of its wins earn stars

On drawn games, tests also check that laying, tying and hints leave no text cut off, and that each
screen takes the keys that it offers.

A plain history of every win and hint is compared with the diary, over random keys on two hands.

All that concerns the diary's file is only tested:
- on a simulated disk: damage, joined files, links, the lock, a full disk, whatever is copied or
  moved into place between saves, and a failure or a power cut at each step of a save
- on a simulated machine: the options, restarts, kills, games that run side by side, a copy that
  lands during a slow save, and that a win and quitting warn of any change that isn't in the file
- on the built program: a diary of 1,000 hands, a second game, a kill and a link to a missing folder

Other tests cover that the dealer finds a hand at all, that its machine can be typed in, wins and
washes him before any garment goes on, that a card's words match its needs and changes, hints, undo,
v, the diary's page, the line that's printed on quitting, the drawing of the sleeper, the other
screens and the keys. They also pin the hands of the first thirty weeks, and one diary's bytes.
