# Reviews

## 2027-01-07, at 75d55fa
Two bugs, both of which lose data in the diary's file without a warning. I found none in the puzzle,
its reports or the lie-in.

Below, each start begins with Enter, to close the rules. QUICK is `a10b10g2bc20f20h3fd3gi4de4d`. `A`
is a diary with three stars on Monday of week 1. To make it, run `tmp/main --week 1 --diary A`, and
type QUICK, Space, Enter and q.

### Bug 1: a diary that's copied into place during play is written over
- **Input:** Run `tmp/main --week 2 --diary X`, and type `a10`. In another terminal, run `cp A X`, as
  when restoring a backup. Type `b10` and q. Run `tmp/main --week 1 --diary X`.
- **Right answer:** The first game warns and leaves X alone, so the second shows "best ★★★ at 7:06".
  TICKET.md and NOTES.md both say: "A game that finds another diary in its file's place leaves that
  file alone". That's what happens if the copy is put there by `mv`.
- **What it did:** No warning, and exit code 0. The second game shows "no best yet" and an empty
  house. All that the copied diary held is gone from X. NOTES.md knows of this, as open question 2,
  but the owner's rule makes no exception for it.

### Bug 2: a file with a diary inside it is taken for a diary, and the rest is erased
- **Input 1:** Make B with `--week 2 --diary B`, `a10` and q. Try to join the two, by `cat A B > C`.
  Run `tmp/main --diary C`, and type `b10` and q.
- **Input 2:** `{ echo 'My notes'; cat A; echo; echo 'More notes'; } > N`, as when a diary's one line
  is pasted into notes or a letter. Run `tmp/main --diary N`, and press s and q.
- **Right answer:** README.md says that if the file "is damaged or isn't a diary", the game "says so,
  leaves the file alone and exits with 1". It does so if text follows the diary with no blank line.
- **What it did:** Both open with no warning, and exit with 0. C has lost all of A, so Monday of week
  1 has no best and no machine. N has lost both lines of notes. With `--week 2`, just opening such a
  file and pressing q erases the notes.

### For the owner to decide
1. **Should a failed save also be told on a win's page, and on quitting?** Run
   `tmp/main --week 1 --diary u/X`, with a folder u, and type QUICK. Run `mv u u2`, as if a drive had
   gone. Space and Enter show "3 stars… A new best!", and q prints the usual line and exits with 0.
   With u put back, there's no best. A file that can't grow does the same. The rules ask only the
   workshop to warn, so this player is never told.
2. **Should w cost stars on a machine that has just worked in a lie-in?** Win Friday of week 1 with
   `--lie-in` and `b10i10a1ih2io2hf1oj2oc2fk3cl3ke3ld3em4dn4dp4ng4p`, where w only smiles. Restart
   without the option, as the line at quitting suggests, and press w. It changes the machine, and
   holds that hand to one star for good. NOTES.md makes this a rule.
3. **Should a win that needs the lie-in be kept at all?** After that win the diary says only "begun".
   Once the machine is changed and the game is quit, nothing brings the winner back, since v says
   that there's no best. The rules page still promises "two if later". This is NOTES.md's open
   question 1.

### What I tried, and found right
All of it was on the built program, through a terminal.
- **The puzzle:** 2,090 mornings on altered machines, with and without `--lie-in`, ended in the way and
  the minute that a separate model gave. Every hand of weeks 0 to 10,000 was dealt, at about 3 ms each.
  I read a few long reports through by hand.
- **The lie-in:** its last minute and the next, the smile, the next day, a restart without it, the
  longest title, the last week, and giving the option twice or with a value.
- **The screen:** 80,000 random keys, and sizes from 1 by 1 to 500 by 200.
- **The file:** cut short, empty, with CRLF, deleted or moved over during play, a folder, a pipe, a
  device, links of each kind, odd names, and odd or missing home folders.
- **Several games, and stopping:** 40 races of four games for a new diary, five signals, a closed
  terminal, and 60 kills amid saves to a diary of 1,000 hands, which opens in under 0.1 s.

I didn't try a read-only diary, since I ran as root, or a real power cut.
