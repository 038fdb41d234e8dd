# Reviews

## 2027-01-08, at 1af562e

Two bugs, and neither loses data. No run broke the brief's four rules, or gave back the wrong network
after an undo. Cells are (column, row), from 0.

### Bugs

**1. The engineer can leave a cut-off office without a tube for good.** Seen on the page, at four
frames a second. From a first visit:

1. Run at Fast for 160 seconds, so that all 26 offices are open. Stop, and switch the engineer off.
2. Dig up the Opera's tube at (14, 9), and post a mailbag from the Opera. Run at Steady for 60
   seconds, and stop.
3. Add a blower at (13, 11), which is Pearl. Lay tubes from it to the Opera and to (15, 5). Run at
   Steady for 2 seconds, and stop, as Pearl pulls in the last of the Opera's letters.
4. Dig up Pearl's two tubes, at (14, 11) and (14, 12). Switch the engineer on, and run at Fast for
   ten minutes.

The Opera should get a tube, since README.md says that the engineer "joins up any that are cut off",
and there's a clear way: a click on it with Lay tube lays one at once. But after seven and a half of
the town's days it still has none, and it refuses a letter. The timing matters. In the rules
alone, 10 of 14 such runs, at the Opera and at Parliament, ended that way. The other four got a tube in
18 seconds.

**2. On a touch screen at 1200 by 640, two of the cabinet's buttons go out of view.** Open a first
visit there (`add_touch_screen` in a test), and post a letter from Northgate to the Opera.

The ticket for Undo says "The cabinet's buttons must still be in view at 1200 by 640". But while the
letter is on show, "How it works" and "Start again" run from 620 to 664 pixels down, and their labels
are cut through. The cabinet can be scrolled to them. Before Undo, at 5b338fc, they ended at 641.

### For the owner to decide

Each of these is known or deliberate, but could hurt a user. I saw each one.

- **A second tab overwrites an undo, with nobody touching it.** Dig up (4, 4), open the page in a
  second tab, and undo in the first. Within 16 seconds an office opens in the second, which saves its
  own network. A reload of the first then has the dig again, with no message. Any other work is lost
  in the same way. Should a tab that's only watched save over another's?
- **A kept network that can't be read is gone 15 seconds later.** With its last byte cut off, the page
  says that it begins afresh. Then the first office opens, and that saves over it, though the user
  has done nothing. Should the old text be set aside?
- **If the browser stops storing between a dig and its undo, the dig is what's kept.** The page says
  "nothing is being kept", and not that a reload will bring the dig back.
- **Letters can wait for good in a blower that has lost all its tubes,** with the engineer on. They
  stay overdue, and take up their senders' places. Should they go back to their senders, as they do
  when the blower is dug up?
- **A building beside an empty square keeps its office shut, and nothing on the page says so.** After a
  blower at (29, 14), the Cathedral hadn't opened in half an hour.
- **Ctrl+Z in the middle of a drag doesn't call the drag off.** Lay a tube from (26, 10) to (30, 17),
  begin a drag at its end, undo, and let go on (19, 20). That lays a tube to the empty (30, 17).

### What else I tried, and found nothing in

- The proved rules, as JavaScript in Chromium: nine minutes of the town, with random orders, undos and
  the engineer. Each tick was recounted, and checked for shared tubes and turning switches.
- 400 towns with up to 120 rounds of random orders, mailbags and undos. After each round, the kept text
  read back as the same network. The engineer then gave every office a tube, and no visit took over
  150 ms in a native build.
- Digging up all of a blower's tubes, 356 times, as the city grew. Reloading at 40 moments of its
  growth, and each split of the first network: all 26 offices still opened.
- On the page: Undo twice, Undo during a press with Dig up, keys behind both dialogs, a drag that's let
  go over the cabinet, a phone's layout, and 300 random steps.

I had no real GPU, and no browser but Chromium.
