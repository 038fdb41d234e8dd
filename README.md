# Tubes Under the City

This is a model of a pneumatic post, in which air blows letters through tubes under a city's streets.
It runs in a browser, on an engraved brass map. You can just watch it, or lay the tubes yourself and
see how quick you can make the mail.

- An **office** takes letters in, and has them delivered. Each letter travels in a **capsule**.
- A **blower** is a fan that moves the air. The tubes that it blows through are its **territory**,
  which has its color. The first three blowers are Jade (green), Cobalt (blue) and Rose (pink).
- A copper **transfer box** hands capsules from one territory to the next. Offices, blowers and
  transfer boxes are the **buildings**, and with the tubes they make up the **network**.
- A **path** runs from a blower to an office or a transfer box. A **switch** at each fork opens one
  branch, so a blower drives just one path at a time.
- A **leg** is one way along a path, either pulling toward the blower or pushing away from it. The
  capsules that wait for a leg are its **queue**, and up to twelve go together as a **volley**.
- A capsule's **route** is the legs that take it to its office. It's painted like the territory that
  it's bound for. Once it has waited 25 seconds in one place it's **overdue**, and glows red.
- An **order** lays a tube, adds a blower or digs something up. The city's **engineer** gives orders
  too, unless you switch that off.
- The map is made of six-sided **cells**. Each office has a cell of its own to open in, which is its
  **square**. A **crossing** is a cell where one tube passes under another.
- The **cabinet** is the panel beside the map. Its **ledger** counts the letters, its dial shows how
  long they're taking, and its table says what each blower is doing.

## Your first few minutes

Run `stet run` in this folder, and open http://127.0.0.1:8080 in a browser that has WebGPU.

1. **Begin from a known place.** Switch off "Let the city engineer build too", and click Stop. Click
   "Start again", and then "Go back". The ledger reads 113 posted, 94 waiting, 17 in volleys and 2
   delivered.
2. **Follow a letter.** Click "Post a letter", and drag from Northgate, at the top left, to the Opera.
   The cabinet says "Your letter for Opera waits at Northgate." Click Steady, and watch the capsule
   with the white ring. Jade pulls it in and pushes it out again, and a message says "Your letter has
   arrived, after 7 s."
3. **Give a new office its tube.** About eight seconds later, a message says "Cathedral has opened, and
   needs a tube." Click Stop, and find the Cathedral, to the left of East Station. Click "Lay tube",
   and then the Cathedral. It gets a blue tube, since Cobalt's are the nearest.
4. **Split a territory.** Click "Add blower". The tube to East Station has a bend straight below the
   Gazette, so click that, and then Steady. Within a few seconds a new blower, Lime, is in the table.
   It serves the Gazette and East Station, and a new transfer box joins it to Cobalt.
5. **Undo that.** Within a minute, click Undo. A message says "Your last order has been taken back."
   Lime goes within a few seconds, and its offices are blue again. The Cathedral keeps its tube.

Now switch the engineer back on and watch the city grow, or go on by yourself. With keys, Tab to the
map and aim with the arrows. Enter is a click, or one end of a drag, and Escape calls a drag off.

## The rules

Times are the town's own, which are real ones at Steady. A **tick** is a sixtieth of a second. What
must never happen, such as a lost capsule, is under [Proved](#proved).

### The mail

- Every capsule goes by way of the blower, so pushing and pulling along a path are two queues. A blower
  serves its fullest queue. But if any of its capsules is overdue, it serves the queue of the one that
  has waited longest. A volley seats the twelve that have waited longest, or all if there are fewer.
- A capsule takes the cheapest route through the network that stands. A route costs its length in
  cells, and 30 more for each leg. A capsule with no route waits until it has one, which may be never.
- A capsule's wait begins again at each building that it reaches. If its transfer box or blower is dug
  up, it's carried back to its sender, and keeps its wait. It stays if another building goes up on that
  spot at the same moment.
- An office takes a letter for another while fewer than 40 of its own are undelivered. If the letter
  has no route, the limit is 20. Letters that were taken stay, so an office with 40 that digs have
  stranded takes no more until some are delivered.
- With **Post a letter**, you drag between two offices to follow one letter, or click an office to post
  a **mailbag**, which has a letter for each other office with a tube. If your letter is refused and
  has no route, the message says that no tubes lead there. A mailbag only gets a message if none of it
  was taken.

### Orders

- **Lay tube** is dragged from a tube to an office, to open ground or to another territory, where it
  gets a transfer box. You can also click an office that has no tube. A tube may not make a loop.
- **Add blower** splits a territory in two if you click a tube, and begins a new one on open ground.
  There are eight blowers in all.
- **Dig up** takes out a branch, a transfer box or a blower, and first marks in red what would go. A
  blower's territory merges with a neighbor's, through a transfer box that has just two tubes. That box
  goes, and any other between them stays. A blower with no neighbor takes its tubes with it.
- A click, tap or Enter with Dig up is ignored if it begins less than half a second of real time after
  the last dig, wherever it lands. That pause doesn't hold up Undo, and Undo doesn't end it.
- An order or an undo that changes a path waits for the volley in it. Any later order waits with it,
  and may hold it up longer. Meanwhile they're sketched on the map, and the blowers that would lose a
  path start nothing new.
- A building that a waiting order or undo is to take out is **going**. A dig that begins anywhere on it
  is refused. Once it has gone, a click there digs whatever has taken its place.

### Undo

- Undo, or Ctrl+Z (Command+Z on a Mac), puts the tubes, transfer boxes and blowers back as they were
  just before your last order. Each tube is in its cells, each blower has its color, and the same tube
  is on top at each crossing. Whatever the engineer has built since goes too.
- It goes back one step, and there's no redo. A refused order, a posted letter and the engineer's work
  aren't steps. An order that's still waiting is called off, and earlier ones stand.
- It's on offer for 60 seconds, which is 20 real ones at Fast and 240 at Slow, and stopping the clock
  keeps it. A reload or "Start again" ends the offer. With none, the button is grayed out and the key
  does nothing.
- It doesn't turn back the clock, the ledger, the speed, the engineer's switch or the tool in your
  hand. Letters that a dig sent back set out again from their senders.
- It closes no office. One that has opened since your order has a tube only if one ended on its square
  before the order.

### Crossings

- A new tube, yours or the engineer's, may pass under any other, even one of its own territory. It may
  do so several times, even in neighboring cells. Each crossing weighs about as much as five cells of
  detour, so a tube goes round where that's easy.
- The tube that was there stays on top, and has to be plain in that cell, with no fork, dead end,
  building or other crossing. The new one goes straight through, from one side of it to the other. So
  none passes under the sharpest kind of bend, which only clips a corner of its cell.
- A crossing is no join, makes no loop and has no switch. It counts as one cell of each tube. Two
  blowers may drive volleys through it at once, and a path may pass under itself.
- Nothing is built on a crossing. A blower there is refused, and so is a tube that begins or ends
  there. A transfer box goes elsewhere along the tube, or there's no room for one.
- Dig up on a crossing takes the upper tube's branch. Digging either tube takes what it would if the
  other weren't there, and the one that's left is plain in that cell again.
- Laying or digging one tube changes none of the other's paths, so it doesn't wait for a volley there,
  or hold that blower. Splits and merges keep each crossing, and which tube is on top.

### New offices and the engineer

- The city begins with twelve offices, and another opens every half minute, up to 26. An office needs
  **room**: its square has to be open ground or the end of a tube, with no building next to it. While
  Undo is on offer, it also needs room in what Undo would bring back. If it has none, the next office
  goes first.
- The engineer connects new offices, joins up any that are cut off, splits busy territories and adds
  shortcuts. That's one job every 5 seconds, and offices with no tube come first. Such an office is
  left for you until a letter has waited in it for 15 seconds, or it has had no tube for 40.
- The engineer keeps off the square of each office that has yet to open, even one that you've blocked,
  since you may yet make way. No tube goes over or under it, and no building on it or next to it. A
  blower that you've put there gets one tube at most. The job is done another way, or left. So if the
  only way to an open office is over an empty square, that office is left for you.

### The clock and the window

- A day lasts four minutes, and has its rushes of mail. You can stop, slow or hurry the clock. The S
  key stops it, or goes on at the speed that it last ran at.
- You can zoom the map and drag it, and a zoomed map follows the keys' cursor.
- In a wide window that's 640 pixels high or more, all the cabinet's buttons stay in view, with or
  without a touch screen. The table of blowers gives way, and scrolls.

### What the browser keeps

- After each change, the browser keeps the network and the engineer's switch. That includes the open
  offices, the blowers' colors, which tube is on top at each crossing, and any order or undo that's
  still waiting. A network that was kept before tubes could cross still opens.
- A reload or a later visit opens on that network, with what was waiting built, and the other offices
  go on opening. The mail, the ledger and the clock aren't kept, so the post begins on the first
  morning, with fresh mail. "Start again" asks first, and then the first three blowers are what's kept.
- Each tab runs its own town, and only one is kept. Your own order, undo, "Start again" or turn of the
  engineer's switch is always kept, and takes the place of all that you did in another tab.
- An opening or the engineer's work is kept only if no other tab has kept anything since this one
  opened or last kept its own. A tab that has stopped keeping those doesn't say so. A browser has no
  lock for this, so it can miss a save of the last few milliseconds.
- If the browser won't store anything, the town runs all the same, and the page says so once, at the
  first change. Whatever was kept before then stays.
- If what was kept can't be read, or isn't lawful, the page opens as on a first visit and says so. The
  next change takes its place.
- In a **lawful** network, only neighboring cells are joined, and each tube gets air from just one
  blower, by just one way. No two blowers share a color, no two buildings touch, and a transfer box has
  two tubes or more. The first twelve offices stand, and each office is on its square, with one tube at
  most. Each crossing has a plain upper tube, and a lower one that goes straight from side to side.

## What is proved, and what is only tested

### Proved

These hold for every network, with crossings or without, and for one that was restored. None is about
what the page shows, and none rules out a panic or a hang unless it says so. The names in parentheses
are the files that have the claims.

- **Capsules in one open path never move in opposite directions.** No two volleys share a tube, and no
  path goes through a tube twice. The capsules of a volley go the same way at the same speed, each in
  its own seat, so they can't collide (`air`, `volley`, `post`).
- **A switch never turns with a capsule inside it.** Each switch on a volley's path opens that path, is
  at rest before the first capsule leaves, and isn't touched until the last arrives (`air`).
- **Paths follow the tubes.** They're just the ways along joined tubes from a blower to an office or a
  transfer box, with none left out. One leaves a crossing by the tube that it came in by, and lasts as
  long as its own pieces and joins do. Two blowers' paths only meet where both end or where they cross,
  so one blower never blocks another (`network`).
- **Blowers are fair.** Each one chooses its queue and seats its volley just as the rules above
  say. At the end of a tick, no blower is idle while a capsule waits for it, unless a waiting order
  would change one of its paths. No volley starts in such a path (`fairness`, `dispatch`, `town`).
- **Routes lead there.** A waiting capsule is in a queue whenever the network that stands has a route
  for it, and each leg brings it nearer by the cheapest one (`routes`).
- **No capsule is lost.** Each is waiting in a building that stands, has a seat in a volley on one of
  the network's paths, or has been delivered. It keeps its place and its wait until it gets a seat, but
  for going back to its sender if its building is taken out. After a ride it waits at the end of that
  path, and it's delivered just if that's its office. No tick, order, undo or new letter does anything
  else to it. A reload or "Start again" swaps the whole town, and isn't covered (`post`, `town`).
- **An office takes just the letters that its limits allow.** So those that had no route when they were
  posted never take up more than 20 of its 40 places (`town`).
- **Orders aren't lost.** A refused one changes nothing, and one that's taken is never forgotten unless
  it's undone. Those that wait are built together, as soon as no volley is in a path that they'd change,
  provided that none closes an office. A dig in the very cell of a building that's going is refused
  (`town`).
- **Undo gives back just what you had,** counting earlier orders that were waiting, but for any office
  that has opened since, on open ground or a tube's end. It closes no office, leaves the clock alone,
  and only waits as an order would. The offer lasts just 60 seconds, unless you use it or give another
  order. No refusal, letter or work of the engineer's begins, ends or changes it (`town`).
- **The engineer never takes an office's room.** That holds because each job is tried first, and dropped
  if it's in the way (`engineer`, `squares`).
- **A network that the page finds lawful reads back as it was written,** and so does the engineer's
  switch. No text makes the reading panic, short of running out of stack (`kept`).
- **Each undo calls the function that saves.** An opening or the engineer's work only calls it after a
  look for another tab's work has found none (`session`).

### Checked as it runs

Whenever a network is built or read, the program checks that no air can go round a loop, and that no
tube gets air from two blowers. A kept network that fails is refused, and for any other it's a panic.
The proof that one blower never blocks another rests on this check.

### Only tested

Every other rule is only tested. These are the ones that you might have taken to be proved.

- The page gives the simulation the order that you meant, tells yours from the engineer's, and shows
  what happens. It refuses a click on any part of a building that's going, pauses between digs, runs
  the clock at its speed, and ends Undo's offer at a reload or "Start again".
- Each tool builds, digs and refuses what it should. No order joins cells that aren't neighbors, alters
  the joins of a tube that it crosses, closes an office or fails the check above.
- A capsule that has a route does arrive in the end. Offices open when they should, and people write
  the mail that they should.
- The engineer keeps off a square that you've blocked, finds another way where there is one, and in the
  end gives a tube to every open office that can be reached. The rest of the engineer's work is only
  tested too.
- The right network is stored after each change or undo, and the page opens on what it read. It finds
  all that the tools build lawful, and refuses what isn't. The look for another tab's work finds it.

## The code

    stet prove   # proves the claims
    stet test    # the tests that look at the picture need Chromium, and take some minutes

The code is in `site/src`.

- `rules/` is the simulation, so start at `town.stet`. `squares.stet` has all that guards the offices'
  squares. A crossing's cell has two tubes, so one is named by its `Spot` in a layout, and by its
  `Inlet` on a path. The layout's types are saved ones, so run `stet accept` after changing them.
- `draw/` has the shaders, and begins at `scene.stet`.
- The files beside those two folders are the page. `session.stet` has the town that's on show,
  `tools.stet` has the tool in your hand, and `saving.stet` has the browser's storage.
- The page's tests share the helpers in `browsing.tests`, `steering.tests` and `looking.tests`, and the
  rules' tests share `sample.tests` and `running.tests`. `walkthrough.tests` takes the five steps above.

A check is kept apart from the code that it checks, so that one slip can't change both. That's why the
claims write out figures such as 25 and 12 where the code has constants. It's also why some tests have
models of their own. `recount.tests` works out every capsule and volley afresh at each tick,
`crossings.tests` compares random tangles with copies in which no tubes touch, and `tabs.tests` follows
three tabs that take turns at random.

The page uses Stet's look, data_table, dialog, toasts, shortcuts and icons. It uses the rules and
buttons of extra/zoomable, with extra/gestures, but not the `Zoomable` view, since the canvas has to
be redrawn sharply at each zoom and some drags lay tubes. It has no tooltips, since each tool's hint
is always on show. It calls `Storage` itself and has no `storage.slot`, which would follow other tabs.
