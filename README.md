# Tubes Under the City

A pneumatic post on an engraved brass map, drawn by WebGPU. Each blower drives the one path that its
switches have opened, pulling a volley of up to twelve capsules in or pushing one out. Copper
transfer boxes hand capsules from one blower's territory to the next. A capsule is painted like the
territory that it's bound for, and glows red once it's overdue. A day lasts four minutes and has its
rushes, and a new office opens every half minute, up to 26.

    stet run     # serves it at http://127.0.0.1:8080, for a browser that has WebGPU
    stet prove
    stet test    # the tests that look at the picture need Chromium, and take some minutes

## What you can do

- **Lay tube.** Drag from a tube to an office or to open ground, or click an office that has no tube.
  A tube to another territory gets a transfer box. Tubes can't cross or make a loop.
- **Add blower.** Click a tube to split its territory in two, or open ground to begin a new one.
  There are eight blowers in all.
- **Dig up.** Take out a branch or a transfer box, or a blower to merge its territory with a
  neighbor's. What would go is marked in red first.
- **Post a letter.** Drag between two offices and follow your capsule, or click one for a mailbag.
- Zoom, drag the map, and stop, slow or hurry the clock. The dial shows how long letters are taking.

A city engineer connects new offices, splits busy territories and adds shortcuts, so you can also just
watch. Switch the engineer off to run the post alone. Nothing is saved, so a reload starts again.

## Its rules

The proofs are about the simulation, which is kept in whole numbers, and about calls that return.
None says that the program can't panic, and none is about the picture.

**Capsules in one open path never move in opposite directions.** Proved, in `air.stet`: no two
volleys share a tube, and any two moving capsules whose paths do share one go the same way at the
same speed.

**A switch never turns with a capsule inside it.** Proved, in `air.stet`: every switch on a volley's
path opens that path, has come to rest before the first capsule leaves, and isn't touched until the
last has arrived.

**Each blower serves the fullest waiting path unless another is overdue.** Proved, in
`controller.stet`: of the queues that it's shown, a controller always picks one. That's the one that
has waited longest if any has waited 25 seconds, and otherwise the fullest. Counting the queues and
blowing the chosen one are only tested, against a recount of every volley through a whole day.

**No capsule is lost.** Proved, in `post.stet`: every capsule that was posted is waiting in a building
that stands, has a seat in a volley on one of the network's paths, or has been delivered. It's only
delivered by arriving at the office on its letter. All of that holds however the network is rebuilt.
That a capsule with a route does arrive in the end is only tested, and one with no route waits.

These are only tested too: that a network's paths follow its tubes, routing, that no two capsules
share a seat, what each tool builds, the engineer, and all that's drawn or shown. That each tube has
one blower is checked whenever a network is built, and tested with random orders.

### Where the brief was silent

- Every capsule goes by way of the blower, so pushing and pulling along a path are two queues.
- An order that changes a path waits for the volley in it. Meanwhile it stays sketched on the map,
  and the blowers that it affects start nothing new.
- Capsules in a transfer box or a blower that's dug up are carried back to their senders.
- An office takes no more letters while 40 of its own are undelivered, and doesn't open while its
  square is built over.

## The code

It's in `site/src`. `rules/` is the simulation, so start at `town.stet`. `draw/` has the shaders,
from `scene.stet`, and the files beside those two folders are the page.

The page uses Stet's look, data_table, dialog, toasts, shortcuts and icons. It uses the rules and
buttons of extra/zoomable, with extra/gestures, but not the `Zoomable` view, since the canvas has to
be redrawn sharply at each zoom and some drags lay tubes. It has no tooltips, since each tool's hint
is always on show.
