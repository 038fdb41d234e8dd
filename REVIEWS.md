# Reviews

## 2027-01-08, at 1af562e

Two bugs, and neither loses data. No run broke the brief's four rules, or gave back the wrong network
after an undo. Cells are (column, row), from 0.

### Bugs

**1. The engineer can leave a cut-off office without a tube for good.** Seen on the page, at four
frames a second. From a first visit:

1. Run at Fast for 160 seconds, so that all 26 offices are open. Stop, and switch the engineer off.
2. Dig up the Opera's tube at (14, 9), and post a mailbag from the Opera. Run at Steady for 60
   seconds, and stop.
3. Add a blower at (13, 11), which is Pearl. Lay tubes from it to the Opera and to (15, 5). Run at
   Steady for 2 seconds, and stop, as Pearl pulls in the last of the Opera's letters.
4. Dig up Pearl's two tubes, at (14, 11) and (14, 12). Switch the engineer on, and run at Fast for
   ten minutes.

The Opera should get a tube, since README.md says that the engineer "joins up any that are cut off",
and there's a clear way: a click on it with Lay tube lays one at once. But after seven and a half of
the town's days it still has none, and it refuses a letter. The timing matters. In the rules
alone, 10 of 14 such runs, at the Opera and at Parliament, ended that way. The other four got a tube in
18 seconds.

**2. On a touch screen at 1200 by 640, two of the cabinet's buttons go out of view.** Open a first
visit there (`add_touch_screen` in a test), and post a letter from Northgate to the Opera.

The ticket for Undo says "The cabinet's buttons must still be in view at 1200 by 640". But while the
letter is on show, "How it works" and "Start again" run from 620 to 664 pixels down, and their labels
are cut through. The cabinet can be scrolled to them. Before Undo, at 5b338fc, they ended at 641.

### For the owner to decide

Each of these is known or deliberate, but could hurt a user. I saw each one.

- **A second tab overwrites an undo, with nobody touching it.** Dig up (4, 4), open the page in a
  second tab, and undo in the first. Within 16 seconds an office opens in the second, which saves its
  own network. A reload of the first then has the dig again, with no message. Any other work is lost
  in the same way. Should a tab that's only watched save over another's?
- **A kept network that can't be read is gone 15 seconds later.** With its last byte cut off, the page
  says that it begins afresh. Then the first office opens, and that saves over it, though the user
  has done nothing. Should the old text be set aside?
- **If the browser stops storing between a dig and its undo, the dig is what's kept.** The page says
  "nothing is being kept", and not that a reload will bring the dig back.
- **Letters can wait for good in a blower that has lost all its tubes,** with the engineer on. They
  stay overdue, and take up their senders' places. Should they go back to their senders, as they do
  when the blower is dug up?
- **A building beside an empty square keeps its office shut, and nothing on the page says so.** After a
  blower at (29, 14), the Cathedral hadn't opened in half an hour.
- **Ctrl+Z in the middle of a drag doesn't call the drag off.** Lay a tube from (26, 10) to (30, 17),
  begin a drag at its end, undo, and let go on (19, 20). That lays a tube to the empty (30, 17).

### What else I tried, and found nothing in

- The proved rules, as JavaScript in Chromium: nine minutes of the town, with random orders, undos and
  the engineer. Each tick was recounted, and checked for shared tubes and turning switches.
- 400 towns with up to 120 rounds of random orders, mailbags and undos. After each round, the kept text
  read back as the same network. The engineer then gave every office a tube, and no visit took over
  150 ms in a native build.
- Digging up all of a blower's tubes, 356 times, as the city grew. Reloading at 40 moments of its
  growth, and each split of the first network: all 26 offices still opened.
- On the page: Undo twice, Undo during a press with Dig up, keys behind both dialogs, a drag that's let
  go over the cabinet, a phone's layout, and 300 random steps.

I had no real GPU, and no browser but Chromium.

## 2027-01-08, a second review, at 425584c

One more bug, which loses no data. The code hasn't changed since the review above, so its bugs and
gaps stand too. I saw the bug and each gap on the built page, in Chromium.

### Bug

**The engineer can keep an office from ever opening.** From a first visit, with the engineer on:

1. Stop the clock at once. Add a blower at (2, 16), which is Lime, and drag from it to (2, 22).
2. Run at Fast, and do nothing more.

All 26 offices should open, as README.md says, since nothing that the user built is on a square or
next to one. With the engineer off they do, and the Waterworks opens after 55 seconds. But with the
engineer on, it says "The engineer has joined Rose to Lime" after 4 seconds, and that tube has its
transfer box at (3, 14), next to the Waterworks' square. Five of the town's days later there are
still 25 offices, and nothing has said why. README.md does say that a building next to a square keeps
its office shut, but here the user didn't put it there.

It's rare. In the rules alone, it came of 6 in 3,600 random tries at a blower and one tube, and in 6 of
150 towns with 60 random orders and undos each. It also shut out the Cathedral, the Barracks, the
Ropewalk and the Law Courts. For the Ropewalk, add a blower at (19, 25) and drag to (25, 27). There
it's the engineer's tube to the Foundry that does it.

### For the owner to decide

- **While a merge waits, a second click on the blower digs up the tube that will replace it.** Stop
  at once, and click Jade with Dig up. The merge is sketched, but Jade is still on the map and in the
  table, and no words say that the order is waiting. Click Jade again a few seconds later. That takes
  out 27 cells and cuts off Northgate and Old Mint, and Undo gives back only the merged network. Should
  a click on a building that's already going be ignored?
- **The time that a letter takes stays good when no mail moves at all.** With the engineer off, dig up
  all three blowers. Three of the town's minutes later, with 100 letters overdue, the cabinet still
  says "A letter takes about 16 s". The ticket for Undo has the owner judging changes by that figure.
- **On a zoomed map, a drag that's let go over the cabinet lays a tube to a place that's out of
  sight.** At 1200 by 640, zoom in once, and drag from Cobalt to the middle of the cabinet. The tube
  runs to (31, 16), though the map on show ends near column 27. Should that call the drag off?
- **An office that's joined straight to a passing tube has no branch to dig up.** Dig up (14, 9), lay a
  tube from (15, 6) to (14, 9), and click the Opera. It's joined at (15, 8), a cell of that tube, and
  Dig up on the Opera is refused. So it can't be moved to another territory without cutting that tube.
- **On a phone held sideways, the zoom buttons can cover the Foundry.** At 844 by 350, a tap on it
  posts no mailbag. At 844 by 390 it does.
- **Holding S down stops and starts the clock at each repeat,** so it may be left either way.

### What else I tried, and found nothing in

- The largest networks, on the page at Fast, without drawing: one blower with paths of up to 442
  cells, and maps with up to 1,138 cells of tube and their transfer boxes dug up. Each opened within a
  second. The longest pause was 0.55 seconds, and on one full map such pauses came every two seconds.
- 900 towns with one to four orders, given while the engineer worked. Ten minutes later, each open
  office had a tube and a route. And a blower in each cell that can take one, as the only order: the
  engineer then shut no office out.
- The cabinet's words and the lists of what to draw, through those 150 towns: none panicked.
- Keys after a click on Undo has grayed it out, with Caps Lock, and Ctrl+Z on a Russian layout. A
  double click on "Start again" can't land on "Go back", in any of 11 window sizes.

I too had no real GPU, and no browser but Chromium.
