# Tubes Under the City

A pneumatic post on an engraved brass map, drawn by WebGPU. Each blower drives the one path that its
switches have opened, pulling a volley of up to twelve capsules in or pushing one out. Copper
transfer boxes hand capsules from one blower's territory to the next. A capsule is painted like the
territory that it's bound for, and glows red once it's overdue. A day lasts four minutes and has its
rushes, and a new office opens every half minute, up to 26.

    stet run     # serves it at http://127.0.0.1:8080, for a browser that has WebGPU
    stet prove
    stet test    # the tests that look at the picture need Chromium, and take some minutes

## What you can do

- **Lay tube.** Drag from a tube to an office or to open ground, or click an office that has no tube.
  A tube to another territory gets a transfer box. It may pass under other tubes, but not make a loop.
- **Add blower.** Click a tube to split its territory in two, or open ground to begin a new one.
  There are eight blowers in all.
- **Dig up.** Take out a branch or a transfer box, or a blower to merge its territory with a
  neighbor's, through a box that has just two tubes. A blower with no neighbor takes its tubes with
  it. What would go is marked in red first. A click, tap or Enter that begins less than half a second
  after the last dig is ignored, wherever it lands and at any speed. While a waiting order or undo is
  to take out a blower or a transfer box, a dig that begins anywhere on that building is refused as
  already going. Once it has gone, a click there digs whatever has taken its place.
- **Undo,** or Ctrl+Z (Command+Z on a Mac), takes back your last order.
- **Post a letter.** Drag between two offices and follow your capsule, or click one for a mailbag.
- Zoom, drag the map, and stop, slow or hurry the clock. S stops it, or goes on at the speed that it
  last ran at. The dial shows how long letters are taking.
- **With keys,** Tab to the map and aim with the arrows. Enter is a click, or one end of a drag, and
  Escape calls a drag off. A zoomed map follows the cursor.

In a wide window that's 640 pixels high or more, all the cabinet's buttons stay in view, with or without
a touch screen. The table of blowers gives way, and scrolls.

A city engineer connects new offices, joins up any that are cut off, splits busy territories and adds
shortcuts, so you can also just watch. Switch the engineer off to run the post alone.

- An office that has no tube is left for you until a letter has waited in it for 15 seconds, or until
  it has been without one for 40, wherever its letters are. The engineer does one job every 5 seconds,
  and those offices come first.
- The engineer never gets in the way of an office that has yet to open: no tube goes over or under its
  square, and no building on it or next to it. The job is done another way, or left. A blower that
  you've put on such a square gets one tube at most from the engineer.

## Undo

Undo puts the tubes, transfer boxes and blowers back as they were just before your last order, whether
that laid a tube, added a blower or dug something up. Each tube is in its cells, each blower has its
color, and the same tube is on top at each crossing.

- Whatever the engineer has built since goes too. The engineer's work alone gives you nothing to undo.
- An order that's still waiting is called off, and earlier ones stand. Like an order, an undo waits
  for any volley in a path that it changes, and is sketched and kept meanwhile.
- It goes back one step, and there's no redo. A refused order or a posted letter isn't a step.
- It's on offer for 60 seconds of the town's time, which is 20 at Fast and 240 at Slow, and stopping
  the clock keeps it. A reload or "Start again" ends the offer. With none, the button is grayed out
  and the key does nothing.
- It doesn't turn back the clock, the ledger, the speed, the engineer's switch or the tool in your
  hand. Letters that a dig sent back set out again from their senders.
- The pause between digs doesn't hold up Undo, and Undo doesn't end that pause.
- **No office closes.** One that has opened since your order stays. It has a tube only if one ended on
  its square before the order.
- So while Undo is on offer, an office doesn't open where Undo would build over its square, or put a
  building next to it. The next office goes first, as it would have without your order.

## Crossings

A new tube may pass under any other, even one of its own territory. The engineer's tubes do too.

- A crossing takes one cell. The tube that was there stays on top, and has to be plain in that cell:
  no fork, dead end, building or other crossing. The new one goes straight through, from one side of
  it to the other.
- A tube may make several, even in neighboring cells. Each weighs about as much as five cells of
  detour, so a tube goes round where that's easy.
- A crossing is no join, makes no loop and has no switch. Two blowers may drive volleys through it at
  once, and a path may pass under itself. It counts as one cell of each tube.
- Nothing is built on one. A blower there is refused, and so is a drag that begins or ends there. A
  transfer box goes elsewhere along the tube, or there's no room for one.
- Dig up on a crossing takes the upper tube's branch. Digging either tube takes what it would if the
  other weren't there, and the one that's left is plain in that cell again.
- Laying or digging one tube changes none of the other's paths, so the order doesn't wait for a volley
  in the other, nor hold its blower. Splits and merges keep each crossing, and which tube is on top.

## What's kept

After each change, the browser keeps the tubes and which is on top at each crossing, the transfer
boxes, the blowers and their colors, the open offices and the engineer's switch. That includes the
engineer's work, an undo, and orders that still wait. With several tabs, see the last two points below.
A network that was kept before tubes could cross still opens.

- A reload or a later visit opens on that network, with the waiting orders built. The other offices
  go on opening.
- **The mail, the ledger and the clock aren't kept.** The post begins on the first morning, with
  fresh mail.
- "Start again" asks first, and then the first three blowers are what's kept.
- If what was kept can't be read, or isn't a lawful network, the page opens as on a first visit and
  says so. The next change takes its place.
- If the browser won't store anything, the town runs all the same, and the page says so once, at the
  first change. Whatever was kept before then stays.
- **Each tab runs its own town, and only one is kept.** Your own order, undo, "Start again" or turn
  of the engineer's switch is always kept, in whichever tab. So if you work in two tabs, your later
  work wins, and takes the place of all that you did in the other.
- An opening or the engineer's work is kept only if no other tab has kept anything since this one
  opened or last kept its own. So a tab in which you've done nothing never saves over what you did in
  another. A browser has no lock for this, so it can miss a save of the last few milliseconds.

In a lawful network, only neighboring cells are joined, and each tube gets air from just one blower,
by just one way. No two blowers share a color, no two buildings touch, and a transfer box has two
tubes or more. The first twelve offices stand, and each office is on its square, with one tube at most.
At a crossing, the upper tube is plain, and the lower one goes straight through from one side of it to
the other.

## Its rules

The proofs are about the simulation. That the page gives it the order you meant, and shows what it
does, is only tested. Nor do the proofs rule out a panic or a hang, except where one says so below.

A *path* runs from a blower to an office or a transfer box, and a *leg* is one way along it. The
capsules that wait for one leg are a *queue*. An *order* lays a tube, adds a blower or digs something
up. Times are the town's own, and a *tick* is a sixtieth of a second.

**Capsules in one open path never move in opposite directions.** Proved, in `air.stet`,
`volley.stet` and `post.stet`: no two volleys share a tube, and no path goes through a tube twice. The
capsules in a volley go the same way at the same speed, each in its own seat, so they can't collide.

**A switch never turns with a capsule inside it.** Proved, in `air.stet`: every switch on a volley's
path opens that path, has come to rest before the first capsule leaves, and isn't touched until the
last has arrived.

Both of those rules are about paths. Proved, in `network.stet`: a network's paths are just the ways
along joined tubes from a blower to an office or a transfer box, with none left out. That the tools
only join cells that are neighbors is only tested.

**Tubes that cross stay separate.** Proved, in `network.stet`:

- A path that comes into a crossing by one tube leaves by that tube.
- Two blowers' paths only meet where both end, or where one passes under the other. So one blower's
  volley never blocks another's.
- A path lasts as long as its own pieces and joins do, whatever lies over or under them.

Every proof here holds with crossings too. It's only tested that laying or digging one tube leaves the
other's joins alone, by comparing random tangles with copies in which no tubes touch.

**Each blower serves the fullest waiting path unless another is overdue.** Proved, in
`dispatch.stet` and `town.stet`, as `fairness.stet` spells out:

- If any of a blower's capsules has waited 25 seconds, its next volley takes the queue of the one that
  has waited longest. Otherwise it takes the fullest queue.
- A volley seats the twelve in that queue that have waited longest, or all of them if there are fewer.
- At the end of each tick, no blower is idle while a capsule waits for it, unless a waiting order
  would change one of that blower's own paths. No volley starts in such a path.
- A capsule is in a queue whenever it waits where some route leads to its office. Each leg brings it
  nearer by the cheapest route, and the routes are always those of the network that stands
  (`routes.stet`).

**No capsule is lost.** Proved, in `post.stet`: every capsule that was posted is waiting in a building
that stands, has a seat in a volley on one of the network's paths, or has been delivered.

- It stays where it is, and keeps its wait, until it's given a seat. If its building is taken out, it
  goes back to its sender, and still keeps its wait.
- When its ride ends, it waits at the end of that path. It's delivered if that's the office on its
  letter, and in no other way.
- No tick, order, undo or new letter drops a capsule from the town, or moves one or restarts its wait
  in any other way (`town.stet`). That doesn't cover a reload or "Start again", which swap the town
  for a new one.

That a capsule with a route does arrive in the end is only tested. One with no route waits until it
has one, which may be never.

**Orders.** Proved, in `town.stet`:

- An order that's refused changes nothing. One that's taken is never forgotten, unless it's undone.
- A dig in the cell of a building that stands is only taken if the waiting orders leave that building
  there. That a click anywhere on one that's going is refused is only tested.
- Orders that wait are built together, as soon as no volley is in a path that any of them would change.
  They could also be held up by one that closed an office, and it's only tested that none does.

**Letters.** Proved, in `town.stet`:

- An office takes a letter for another office exactly when fewer than 40 of its own are undelivered.
  If the tubes that stand give the letter no route, the limit is 20.
- So letters that had no route when they were posted never take up more than 20 of those 40 places.

**What comes back is just what you had.** Proved, in `town.stet`:

- An undo gives back the very pieces, colors, joins and crossings that you had before your last order,
  counting earlier orders that were still waiting. The only difference is any office that has opened
  since, on open ground or on a tube's end.
- It closes no office, leaves the clock alone, and only waits as an order would.
- The offer lasts just 60 seconds, unless you use it, or give another order, which begins a new one.
  No refusal, letter or work of the engineer's begins, ends or changes it.

It's only tested that the page tells your orders from the engineer's, and that a reload or "Start
again" ends the offer.

**A reload opens on the network that you had.** Only the step from a network to text and back is
proved, in `kept.stet`:

- If the page finds a network lawful, it reads back with just the pieces, joins and crossings that it
  was written with, and so does the engineer's switch.
- No text makes the reading panic, short of running out of stack.

The rest is only tested: that the right network is stored after each change or undo, that the page
finds all that the tools build lawful and refuses what isn't, and that it opens on what it read.
`session.stet` proves that each undo calls the function that saves, but nothing about what that stores.
It also proves that an opening or the engineer's work is only saved after a look for another tab's
work has found none. That the look finds it is only tested, with three tabs that take turns at random.
The proofs above hold for a restored town too.

**The engineer's work never keeps an office from opening.** Proved, in `engineer.stet`: each office that
had room to open before a job that the engineer advises still has room after it. That holds because
each job is tried first, and dropped if it's in the way. It's only tested that the engineer also keeps
off a square that you've blocked, finds another way where there is one, and in the end gives a tube to
every open office that can be reached.

**Checked as it runs,** whenever a network is built or read: that a blower's air can't go round a
loop, and that no tube gets air from two blowers. A kept network that fails is refused, and for any
other it's a panic. The proof that one blower never blocks another rests on that check. That no order
sets it off is only tested, with random orders.

**Only tested:** which orders are refused, what each tool builds and digs, the pause between digs, the
clock's speed, the rest of the engineer's work, when offices open, and what mail people write. Beside
the proofs, `recount.tests` works out every capsule's place and every volley afresh at each tick,
through splits, merges, digs, undos and waiting orders.

### Where the brief was silent

- Every capsule goes by way of the blower, so pushing and pulling along a path are two queues. The
  fullest path is counted one way, since a volley goes one way.
- A route costs its length in cells, and 30 more for each leg. A capsule's wait begins again at each
  building that it reaches.
- An order that changes a path waits for the volley in it. Any later order waits with it, since
  orders build on each other, and may hold it up longer. Meanwhile they stay sketched on the map, and
  the blowers that would lose a path start nothing new.
- Capsules in a transfer box or a blower that's dug up are carried back to their senders, and keep
  their waits. They stay if another building goes up on that spot in the same rebuild.
- No tube passes under the sharpest kind of bend, which only clips a corner of its cell. A straight
  tube through that cell would stay on one side of it.
- A merge uses up one transfer box. Any other between the two territories stays until it's dug up.
- Letters that were taken stay, however many a dig strands. So an office with 40 stranded by digs
  takes no more until some are delivered.
- When your letter is refused and has no route, the message says that no tubes lead there. A mailbag
  only gets a message if none of it was taken.
- An office doesn't open while its square is built over, or has a building next to it, or would after
  an undo.
- The engineer keeps off a square even while you've blocked it, since you may yet make way. So if the
  only way to an open office is over an empty square, that office is left for you.

## The code

It's in `site/src`. `rules/` is the simulation, so start at `town.stet`. A crossing's cell has two
tubes, so one is named by its `Spot` in a layout, and by its `Inlet` on a path. `draw/` has the
shaders, from `scene.stet`, and the files beside those two folders are the page.

The page uses Stet's look, data_table, dialog, toasts, shortcuts and icons. It uses the rules and
buttons of extra/zoomable, with extra/gestures, but not the `Zoomable` view, since the canvas has to
be redrawn sharply at each zoom and some drags lay tubes. It has no tooltips, since each tool's hint
is always on show. It calls `Storage` itself and has no `storage.slot`, which would follow other tabs.
The layout's types are saved ones, so run `stet accept` after changing them.
