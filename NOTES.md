# Notes

## Open questions
SPEC.md is a short brief. These are the readings that the program takes.

- **Does a gadget that fails still trigger the next?** Here it does, so one mistake can lead to
  others, and the report has a chain of causes to follow.
- **What stops one long chain from solving every hand?** The brief gives no limit. Here the sleeper
  wakes by himself after a stated minute, so on most days some gadgets have to run side by side.
- **What is a sensible order?** Here it's washing before trousers and shirt, trousers and socks
  before boots, and shirt before coat and hat.

## Rules that must always hold
1. Every hand that I'm dealt can get him out of the door in time.
2. A gadget works if its needs are met at the moment it fires, and never otherwise.
3. No gadget fires twice in a morning, however I tie the strings.
4. Gadgets fire in the order that I'm shown: by minute, then by room, then from the top shelf down.
5. A report names what was really missing, and the gadget that really removed it.
6. I win only if he's out of the door, asleep, with all that the day asks for.
7. He's never dressed in a silly order, such as trousers over boots.
