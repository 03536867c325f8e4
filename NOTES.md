# Notes

## Open questions
None.

## Rules that must always hold
1. Every hand that I'm dealt can get him out of the door in time.
2. A gadget works if its needs are met at the moment it fires, and never otherwise.
3. No gadget fires twice in a morning, however I tie the strings.
4. Gadgets fire in the order that I'm shown: by minute, then by room, then from the top shelf down.
5. A report names what was really missing, and the gadget that really removed it.
6. I win only if he's out of the door, asleep, with all that the day asks for.
7. He's never dressed in a silly order. Trousers and socks go on before boots, and his shirt before
   his coat and hat.
8. He's never washed while he's wearing any garment: socks, trousers, shirt, boots, coat or hat.
   Earmuffs aren't clothes.
9. A hint never changes a machine that would win.
10. A hand's best never gets worse, and its machine really wins that hand in the minute shown.
11. No win after a hint on that hand earns more than one star.
12. Playing one hand never changes another's machine, best or hints.
13. With `--lie-in`, each hand's time limit is exactly ten minutes later, and its cards and par are
    the same.
14. A machine that wins without `--lie-in` also wins with it, in the same minute.
15. The game never erases what something else put in the diary's file, within the limits that
    README.md gives.
16. I can't finish a win, or quit, with my changes unsaved and not be told, unless I gave
    `--no-diary`.
17. A kill or a power cut never stops the next game opening.

## Other rules
- The clock stands in the Bedroom and pulls its strings at 7:00.
- He goes Bedroom, Bathroom, Kitchen, Hall, street, and never back.
- A room has four shelves, and a card that's laid takes the highest free one.
- A gadget has one trigger, and can set off any number. One with no trigger, or on a loop of
  strings, is shown as idle and never fires.
- Moving a card or taking it back cuts the strings that no longer reach.
- A gadget that misfires still pulls its strings.
- A misfire's mishap reaches him only if he's in that gadget's room.
- Only what he has on at that moment stops a wash, so a hat that has been blown off again doesn't.
- Each day has a time limit. A gadget that's due in the stated last minute still fires, and he wakes
  by himself in the next.
- The morning stops as soon as he wakes or leaves, even partway through a minute.
- If several gadgets could have supplied a missing condition, a report tells of one: the first in
  the firing order since it was removed, or else an idle one, or else one that's still in the hand.
- A mishap meets a need as well as a change does. A report offers one as a supplier only if the
  condition has never held, and no card in the hand has it among its changes.
- A gadget that "comes too late" is given the minute on its shelf, even if the morning ends sooner.
- Misfires and unplayed cards don't spoil a win, so a spare gadget can serve as a timer.
- The usual time allowed is that of the dealer's machine plus 18, 10, 7, 4 or 2 minutes, from Monday
  to Friday. A quicker machine may exist.
- Stars and bests go by the usual limit, even in a lie-in. A later win still works and leads on to
  the next day, but earns no stars and is never a best. A lie-in's rules page says that it earns
  none. So does its last page, which also says by when he must be out for some.
- In a lie-in, the title on the roof says so, both in the workshop and while the morning runs.
- A hint goes by this game's limit. So without `--lie-in`, a machine that needs one gets a real hint.
- The same cards may have another par in another week, since the dealer's machine may differ.
- Monday is for learning, so it has only the plainest gadgets, which make four different hands.
- If the machine would win as it stands, even with misfires, idle gadgets or spare cards, a hint only
  says that he smiles. It keeps the picked card, and adds no step to undo. Any other machine, even
  one that's a minute late, is led toward the dealer's.
- Undo also brings back the hand and the machine from before a new deal or a new day.
- q quits at once, without asking. After q or Ctrl-C, once the terminal is put back, one line on
  standard output gives the week and day of the hand that was in play. There's no such line if the
  game never opened, or if a signal stopped it.
- A run of the morning records its win once, so stepping back and on again shows the same verdict.
- v keeps the picked card. Like u and w, neither v nor y works while I'm choosing a trigger.
- On the diary's page, ↑ and ↓ stop at Monday and Friday, and turning the week keeps the picked day.
  Week 0 comes after the last week. Enter on the hand in play adds no step to undo.
- A day is "begun" only while a card is laid, and a best is shown even if the house is empty.
- A hand is in play from the moment that the game opens on it, even behind the rules page.
- If the diary can't be read, is damaged or isn't a diary, or another running game has it, the game
  names the file and the reason on standard error, exits with 1, and leaves the file untouched. An
  empty file isn't a diary, and nor is one with text before a diary. One with text after a diary, or
  with two joined, is damaged. Blank lines after a diary do no harm.
- If saving fails, as it does for a read-only diary, or there's no home folder, play goes on, and
  the workshop and a win's last page say so and why. Each later change tries again with everything
  unsaved, and so does quitting. The game makes no folders. With `--no-diary` there's no warning.
- If that last try fails after q or Ctrl-C, one line on standard error names the file, if there is
  one, and says why. It comes before the line on standard output, and doesn't change the exit code.
  There's no such line if a signal stopped the game.
- A game that finds another diary or other text in its file, whether copied or moved there, leaves
  that file alone, lets another game open it, and goes on warning. It never merges the two. It does
  save over a diary in which no hand was ever begun, or one that's just what it last saved.
- The game looks at its file only when it has something to save, and coming to another hand counts.
  So there's no warning if the file is read-only, or is replaced or deleted, and nothing then
  changes.
- A diary that's a link into a missing folder gives the reason "no such file or folder". The link
  stays, and saving resumes at the first change after the folder is back.
- A diary that's deleted during play is written again, in full, at the next change.
- A killed game or a closed terminal loses at most the last key's change.
- If an undamaged diary has a machine that doesn't fit its hand, or a best that doesn't win it, that
  machine or best is ignored. Only a forged file or a changed dealer could bring that about.
- With 1,000 hands in the diary, the game opens within a second, and keys don't lag.
