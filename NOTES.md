# Notes

## Open questions
None.

## Rules that must always hold
1. Every hand that I'm dealt can get him out of the door in time.
2. A gadget works if its needs are met at the moment it fires, and never otherwise.
3. No gadget fires twice in a morning, however I tie the strings.
4. Gadgets fire in the order that I'm shown: by minute, then by room, then from the top shelf down.
5. A report names what was really missing, and the gadget that really removed it.
6. I win only if he's out of the door, asleep, with all that the day asks for.
7. He's never dressed in a silly order. Trousers and socks go on before boots, and his shirt before
   his coat and hat.
8. He's never washed while he's wearing any garment: socks, trousers, shirt, boots, coat or hat.
   Earmuffs aren't clothes.
9. A hint never changes a machine that would win.
10. A hand's best never gets worse, and its machine really wins that hand in the minute shown.
11. No win after a hint on that hand earns more than one star.
12. Playing one hand never changes another's machine, best or hints.
13. With `--lie-in`, each hand's time limit is exactly ten minutes later, and its cards and par are
    the same.
14. A machine that wins without `--lie-in` also wins with it, in the same minute.
15. The game never erases what something else put in the diary's file, within the limits that
    README.md gives.
16. I can't finish a win, or quit, with my changes unsaved and not be told, unless I gave
    `--no-diary`.
17. A kill or a power cut never stops the next game opening.

## Other rules

### Machines and mornings
- A room has four shelves, and a card that's laid takes the highest free one. Moving a card or
  taking it back cuts the strings that no longer reach.
- A gadget has one trigger, and can set off any number. One with no trigger, or on a loop of
  strings, is shown as idle and never fires.
- Only what he has on at that moment stops a wash, so a hat that has been blown off again doesn't.
- The morning stops as soon as he wakes or leaves, even partway through a minute. A gadget that's
  due in the day's last minute still fires, and he wakes by himself in the next.
- Misfires, idle gadgets and unplayed cards don't spoil a win, so a spare one can be a timer.

### Reports
- If several gadgets could have supplied a missing condition, a report tells of one: the first in
  the firing order since it was removed, or else an idle one, or else one that's still in the hand.
  A mishap meets a need too, but is offered only if the condition has never held, and no card in the
  hand has it among its changes.
- A gadget that "comes too late" is given the minute on its shelf, even if the morning ends sooner.

### Hands, stars and hints
- The usual time limit is par plus 18, 10, 7, 4 or 2 minutes, from Monday to Friday. A machine may
  beat par, and the same cards may have another par in another week.
- Monday is for learning, so it has only the plainest gadgets, which make four different hands.
- A run of the morning records its win once, so stepping back and on again shows the same verdict.
- A lie-in's rules page says that a win which needs it earns no stars. So does that win's last page,
  which also says by when he must be out for some.
- A hint goes by this game's time limit. So a machine that's a minute late, or that needs a lie-in
  which this game doesn't have, gets a real hint.

### Keys and the diary's page
- Undo also brings back the hand and the machine from before a new deal or a new day.
- v keeps the picked card. None of u, v, w and y works while I'm choosing a trigger.
- On the diary's page, ↑ and ↓ stop at Monday and Friday, and turning the week keeps the picked day.
  Week 0 comes after the last week. Enter on the hand in play adds no step to undo. A day is "begun"
  only while a card is laid, and a best is shown even if the house is empty.
- A hand is in play from the moment that the game opens on it, even behind the rules page.
- q quits without asking. Once the terminal is put back, any warning of an unsaved diary comes
  first, names the file if there is one, and doesn't change the exit code. The hand's options follow
  on standard output. Neither line is printed if the game never opened, or a signal stopped it.

### The diary's file
- A refusal to open it names the file and the reason on standard error. An empty file isn't a diary,
  and nor is one with text before a diary. One with text after a diary, or with two joined, is
  damaged. Blank lines after a diary do no harm.
- A warning that it can't be saved says why, as for a read-only diary, no home folder or a missing
  folder. The game makes no folders. A link into a missing one stays, and gives the reason "no such
  file or folder". The next save that works has all that was unsaved.
- The game looks at the file only when it has something to save, and coming to another hand counts.
  Until then, it doesn't warn of a file that's read-only, replaced or deleted. A deleted diary is
  then written again, in full.
- A game that finds another diary or other text in its file never merges the two, lets another game
  open that file, and goes on warning. A "blank" diary is one in which no hand was ever begun.
- A killed game or a closed terminal loses at most the last key's change.
- If an undamaged diary has a machine that doesn't fit its hand, or a best that doesn't win it, that
  machine or best is ignored. Only a forged file or a changed dealer could bring that about.
- With 1,000 hands in the diary, the game opens within a second, and keys don't lag.
