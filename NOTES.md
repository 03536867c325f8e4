# Notes

## Open questions
SPEC.md is a short brief. These are the readings that the program takes.

- **Does a gadget that fails still trigger the next?** Here it does, so one mistake can lead to
  others, and the report has a chain of causes to follow.
- **What stops one long chain from solving every hand?** The brief gives no limit. Here the sleeper
  wakes by himself after a stated minute, so on most days some gadgets have to run side by side.
- **What is a sensible order?** Here it's washing before trousers and shirt, trousers and socks
  before boots, and shirt before coat and hat. So he can be washed in his socks or his coat and
  still win, and the dealer's own machine washes him in his socks on about a quarter of Tuesdays and
  an eighth of Fridays. Ruling that out would change the hands of many weeks.
- **Should a hint leave a winning machine alone?** Here a hint always leads toward the dealer's
  machine, so it can take apart one of the player's that would win, until it's undone. It could say
  instead that the machine already works.
- **Should q ask first?** Here it quits at once, nothing is saved, and the week's number goes with
  the screen. It could ask, or print the command that deals that hand again.
- **Should Mondays vary more?** Here Monday has only the plainest gadgets, which make four different
  hands, so a redeal brings the same cards one time in four.

## Rules that must always hold
1. Every hand that I'm dealt can get him out of the door in time.
2. A gadget works if its needs are met at the moment it fires, and never otherwise.
3. No gadget fires twice in a morning, however I tie the strings.
4. Gadgets fire in the order that I'm shown: by minute, then by room, then from the top shelf down.
5. A report names what was really missing, and the gadget that really removed it.
6. I win only if he's out of the door, asleep, with all that the day asks for.
7. He's never dressed in a silly order, such as trousers over boots.

## Other rules
- The clock stands in the Bedroom and pulls its strings at 7:00.
- He goes Bedroom, Bathroom, Kitchen, Hall, street, and never back.
- A room has four shelves, and a card that's laid takes the highest free one.
- A gadget has one trigger, and can set off any number. One with no trigger, or on a loop of
  strings, is shown as idle and never fires.
- Moving a card or taking it back cuts the strings that no longer reach.
- A misfire's mishap reaches him only if he's in that gadget's room.
- A gadget that's due in the stated last minute still fires. He wakes in the next.
- The morning stops as soon as he wakes or leaves, even partway through a minute.
- If several gadgets could have supplied a missing condition, a report tells of one: the first in
  the firing order since it was removed, or else an idle one, or else one that's still in the hand.
- A mishap meets a need as well as a change does. A report offers one as a supplier only if the
  condition has never held, and no card in the hand has it among its changes.
- A gadget that "comes too late" is given the minute on its shelf, even if the morning ends sooner.
- Misfires and unplayed cards don't spoil a win, so a spare gadget can serve as a timer.
- The time allowed is that of the dealer's machine plus 18, 10, 7, 4 or 2 minutes, from Monday to
  Friday. A quicker machine may exist.
- Undo also brings back the hand and the machine from before a new deal or a new day.
- To come back to a hand, give its week and day.
