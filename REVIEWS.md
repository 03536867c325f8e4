# Reviews

## 2027-01-07, at 75d55fa
Two bugs, both of which lose data in the diary's file without a warning. I found none in the puzzle,
its reports or the lie-in.

Below, each start begins with Enter, to close the rules. QUICK is `a10b10g2bc20f20h3fd3gi4de4d`. `A`
is a diary with three stars on Monday of week 1. To make it, run `tmp/main --week 1 --diary A`, and
type QUICK, Space, Enter and q.

### Bug 1: a diary that's copied into place during play is written over
- **Input:** Run `tmp/main --week 2 --diary X`, and type `a10`. In another terminal, run `cp A X`, as
  when restoring a backup. Type `b10` and q. Run `tmp/main --week 1 --diary X`.
- **Right answer:** The first game warns and leaves X alone, so the second shows "best ★★★ at 7:06".
  TICKET.md and NOTES.md both say: "A game that finds another diary in its file's place leaves that
  file alone". That's what happens if the copy is put there by `mv`.
- **What it did:** No warning, and exit code 0. The second game shows "no best yet" and an empty
  house. All that the copied diary held is gone from X. NOTES.md knows of this, as open question 2,
  but the owner's rule makes no exception for it.

### Bug 2: a file with a diary inside it is taken for a diary, and the rest is erased
- **Input 1:** Make B with `--week 2 --diary B`, `a10` and q. Try to join the two, by `cat A B > C`.
  Run `tmp/main --diary C`, and type `b10` and q.
- **Input 2:** `{ echo 'My notes'; cat A; echo; echo 'More notes'; } > N`, as when a diary's one line
  is pasted into notes or a letter. Run `tmp/main --diary N`, and press s and q.
- **Right answer:** README.md says that if the file "is damaged or isn't a diary", the game "says so,
  leaves the file alone and exits with 1". It does so if text follows the diary with no blank line.
- **What it did:** Both open with no warning, and exit with 0. C has lost all of A, so Monday of week
  1 has no best and no machine. N has lost both lines of notes. With `--week 2`, just opening such a
  file and pressing q erases the notes.

### For the owner to decide
1. **Should a failed save also be told on a win's page, and on quitting?** Run
   `tmp/main --week 1 --diary u/X`, with a folder u, and type QUICK. Run `mv u u2`, as if a drive had
   gone. Space and Enter show "3 stars… A new best!", and q prints the usual line and exits with 0.
   With u put back, there's no best. A file that can't grow does the same. The rules ask only the
   workshop to warn, so this player is never told.
2. **Should w cost stars on a machine that has just worked in a lie-in?** Win Friday of week 1 with
   `--lie-in` and `b10i10a1ih2io2hf1oj2oc2fk3cl3ke3ld3em4dn4dp4ng4p`, where w only smiles. Restart
   without the option, as the line at quitting suggests, and press w. It changes the machine, and
   holds that hand to one star for good. NOTES.md makes this a rule.
3. **Should a win that needs the lie-in be kept at all?** After that win the diary says only "begun".
   Once the machine is changed and the game is quit, nothing brings the winner back, since v says
   that there's no best. The rules page still promises "two if later". This is NOTES.md's open
   question 1.

### What I tried, and found right
All of it was on the built program, through a terminal.
- **The puzzle:** 2,090 mornings on altered machines, with and without `--lie-in`, ended in the way and
  the minute that a separate model gave. Every hand of weeks 0 to 10,000 was dealt, at about 3 ms each.
  I read a few long reports through by hand.
- **The lie-in:** its last minute and the next, the smile, the next day, a restart without it, the
  longest title, the last week, and giving the option twice or with a value.
- **The screen:** 80,000 random keys, and sizes from 1 by 1 to 500 by 200.
- **The file:** cut short, empty, with CRLF, deleted or moved over during play, a folder, a pipe, a
  device, links of each kind, odd names, and odd or missing home folders.
- **Several games, and stopping:** 40 races of four games for a new diary, five signals, a closed
  terminal, and 60 kills amid saves to a diary of 1,000 hands, which opens in under 0.1 s.

I didn't try a read-only diary, since I ran as root, or a real power cut.

## 2027-01-07, second review, at 78ba3fa
I looked where the review above didn't, and found one small bug, which loses no data. The code hasn't
changed since then, so that review's two bugs stand, and matter more. Starts and QUICK are as above.

### Bug 3: a linked diary whose folder is missing is said to be denied
- **Input:** `mkdir u; ln -s u/D X`, as for a diary that's kept on another drive. Run
  `tmp/main --week 1 --diary X`, and type `a10` and q. Run `mv u u2`, as if the drive were unplugged,
  and start the same game again.
- **Right answer:** "The diary isn't being saved: no such file or folder.", which is what
  `--diary u/D` shows. NOTES.md says that if saving fails, "the workshop says so and why".
- **What it did:** "The diary isn't being saved: access is denied.", though no permission is lacking.
  That sends the player to look at permissions, and not for the drive. It says the same if the folder
  goes during play. Saving does resume once the folder is there.

### For the owner to decide
4. **Should a read-only diary be warned of as the game opens?** It's told only after a change, so
   question 1 above can arise with nothing going wrong during play. Type QUICK and q on Monday of
   week 1, and `chmod 444` the diary. Start on it again, and press Space, Enter and q. It says
   "3 stars… A new best!" and exits with 0, and never warns. The next game has no best.
5. **Should the same cards always have the same par?** Monday of weeks 0, 1, 2 and 106 has the same
   nine cards and goals, but pars of 7:10, 7:08, 7:08 and 7:06. So `a10b10f20d2ag3fh3fi3hc3he4i` earns
   three stars in week 0, and two in week 1. Also, in 54 of 199 tries, r on a Monday dealt the cards
   that I already had, with an empty house. NOTES.md tells of Monday's four hands, but not of this.
6. **Should the diary show which weeks I've played?** A first game is in a random week, up to 9999.
   Win in week 7311, and then follow README.md's `--week 1`. The stars are safe, but nothing in the
   game says where. Unless I noted the week, finding them takes 7,310 presses of →.

### What I tried, and found right
All of it was on the built program, through a terminal.
- **Changing my mind:** 10,000 random actions across hands matched a separate model of the house, undo,
  hints, v, stars and the diary's page. About 200 of them were a quit or a kill, and then a restart
  with or without `--lie-in`.
- **Permissions:** a diary that's read-only from the start or from midway, one that's writable again,
  one that's unreadable, and folders that can't be listed, written or entered.
- **A bad disk:** errors injected into the writes, syncs, resize and lock of a save. A failed save was
  warned of, left a whole diary, and was made good by the next. With no locks, the game won't open.
- **Stopping during a save:** 125 signals, Ctrl-Cs and closed terminals amid a burst of saves, and
  eight stops while each sync took 0.3 or 4 seconds. None panicked, and the eight lost nothing.
- **The file's name changing during play:** 19 ways, such as moving it and linking back, pointing its
  link at another diary, and putting a pipe or a loop of links in its place.
- **The shell:** Ctrl-Z and then fg, bg, kill, a second game or a closed terminal. Also starting in the
  background, ignored hangups, pipes in and out, and odd spellings of the options.
- **Keys:** function, keypad, Ctrl and non-ASCII keys do nothing, and nor does pasted text. Alt-w counts
  as w, and so takes a hint. With 20,000 steps to undo, a key takes under 3 ms.
- **Other:** README.md's two examples, a diary from the build before the lie-in, and the hands of 4,000
  weeks from all over the range.

I didn't try a real power cut or a network drive.
