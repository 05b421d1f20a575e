# Towing the Shrinking Berg

A thirsty port has ordered an iceberg. You tow it north with one small tug, and plan your turns hours
ahead while the ice melts, changes shape and threatens to roll. There are three contracts of about two
minutes each, and the more you deliver, the more stars you earn.

The game is a web page, written in Stet. To start it, run this with Node 22.15 or later installed, and
open http://127.0.0.1:8080.

    stet run --watch

## Your first voyage

1. Press **Set sail** on the Cold River. The berg weighs 12,000,000 t, and the port wants 5,500,000 t.
2. Hold a finger or the left mouse button on the sea, and lead the tug once round the berg, inside the
   yellow ring. A notice says "The tow is made fast."
3. Read the bearing to port under the small chart, such as 005°. Press **Plan**, type it as the course
   for "Now", and press **Carry on**. The dots show where the berg will go.
4. Press **Skip** to move on twelve hours. Go on setting the bearing and skipping.
5. On Day 3 or 4 she starts to rock. When the advice turns yellow and says "Stop the engine!", press
   **Stop**. She rolls, and throws off the line.
6. Once she has settled, circle her again, and go on as before to the green anchorage.

You arrive with about 6,000,000 t, "Order filled" and one star. To earn more, use Plan to ride the cold
streams and avoid the warm eddies, which eat the side that faces them.

| At sea | Pointer or finger | Keys |
|-|-|-|
| Steer | Press or drag on the sea | Hold ← → or A D |
| Change power | Stop, Half, Full | ↑ ↓ or W S |
| Plan | Plan | L |
| Cast off, to tow from another side | Cast off | C |
| Fast forward | ⏩ | F |
| Skip to the next order | Skip | N |
| Pause, for the chart and help | ⏸ | P or Escape |
| Turn the sound on or off | In the pause | M |

| In the plan | Pointer or finger | Keys |
|-|-|-|
| Add an order | Press on her track | Fill in the last row, and press Enter |
| Turn an order, or "Now" | Drag its arrow | Type its course, or press ↑ ↓ there |
| Change its hour or power | Choose in its row | The same, with Space for the list |
| Remove it | ✕ | Enter on ✕ |
| See the berg, eddies and gales at an hour | The slider | ← → on the slider |
| Zoom or pan | Pinch, scroll or drag the open sea | The + and − buttons |
| Close it, and keep the orders | Carry on | Escape, or L outside a field |

## What is proved, and what is only tested

The brief, SPEC.md, makes three promises, and each is proved for every voyage.

- **The cable pulls and never pushes.** Its force on the berg and the tug never points away from the other,
  and is nothing when it's slack or off. Each ends a minute moving as it would with no cable, or more
  toward the other, unless it strikes something or the berg starts to roll. Only its own velocity moves a
  berg that isn't aground.
- **The berg rolls only when it's unstable, and rocks first.** A stable berg stays upright. An unstable one
  rocks for seven hours, rolls for two and settles, unless the voyage ends first. Nothing that you do can
  roll it sooner, and no line stays on a rolling berg.
- **The tons add up.** What's afloat, delivered, melted and broken off always equals the starting weight,
  and lost ice never comes back.

The rules below that are marked **Proved** hold in the same way. The proofs say nothing about a call that
panics, and those of a trial or a skip assume that no order is already overdue.

Every other rule is only tested. That includes the page itself: its controls, its clock, its words and
pictures, and bringing the plan up to date each minute. So are the currents, weather, melting, drag and
grounding, measuring distances, courses and the berg's widths, and judging whether the line is taut. Tests
also check that the cable does haul and swing the berg, that ramming doesn't move it, that every force is a
number, and that each contract has a three-star route.

No test checks how the days or the scenery are drawn, the advice's colors, or how the sounds sound. The
page has been tried only in Chromium, and only by scripts.

## The rules, where the brief was silent

### The berg

- **Proved:** the line is made fast as soon as the tug is a whole turn, either way, from any point of its
  lap, and no sooner. A wobble costs only the way retraced. Leaving the ring starts the lap again. So does
  a roll, and no line can be laid until it's over.
- She's unstable when she's somewhere less than 80% as wide as she's tall. Melting can do that, and so can
  grounding in the pale shallows, which breaks ice off the side that struck.
- **Proved:** a roll breaks off 10% if the engine is running and the line is taut in that minute, and
  otherwise 3%, each rounded down.
- She comes up from a roll with a new, stable outline. The roll's notice, like a trial, counts all that
  broke off in that minute, even on a shore or by her going to pieces.
- **Proved:** she's delivered in the minute that her middle reaches the anchorage, under tow or not.
  Elsewhere she goes to pieces in the minute that she falls under 15% of her weight. Neither happens at any
  other time. What's left of a lost berg counts as broken off.

### Steering and pressing

- A fresh press on the sea starts a stopped engine, except under tow in a warning's last two hours.
- A button acts once for each tap, whatever your other fingers are doing, and a held shortcut acts once.
- Plan, Pause and Skip let go of a finger or key that's steering, and the other buttons don't. A held key
  steers again when it repeats, but after Skip it has to be pressed afresh.
- For half a second after a click or tap closes the plan or the pause, the sea takes no new press. Keys and
  buttons work at once, and closing by a key has no wait.
- For two seconds after a voyage ends, the arrival's buttons are dimmed, and a press that begins then never
  counts.

### Orders

- Plan needs the line to be fast, and stops the clock. Its "Now" row sets the present course and power.
- **Proved:** a plan has at most eight orders, listed by time, with no two for one hour. Each has a power
  and a course from 0 to 359, and is given for a whole hour in the next 48. Just the changes that would
  break this are refused, with a true reason, and they change nothing.
- Closing the plan keeps a course that you've just typed, but never adds the last row. If the course is bad
  or empty, the plan stays open once, with the reason and the old course. A reason that was already showing
  doesn't hold it open.
- **Proved:** the next order is carried out when its hour has begun, never sooner, and then leaves the plan.
  If you're steering, it sets only the power.
- Your own hand acts at once, and later orders stand. An order that's due in the very minute of a roll, or
  of the voyage's end, isn't reached.
- **Proved:** every order is cancelled when the line comes off, or when you choose Stop at sea, under tow in
  a warning's last two hours. No other choice of power at sea cancels any. For the rest of those hours,
  neither an old order nor a press on the sea starts the engine.
- An order can still start it if you add the order after that Stop, stopped earlier, or stopped in the "Now"
  row, which never cancels anything. A notice says when orders are cancelled, and every voyage starts with none.

### The trial

- **Proved:** the plan's trial is sailed by the voyage's own rules, at the course and power that the plan
  gives each minute. It ends after 48 hours, or at the first roll, delivery or breakup. It reaches each order
  that's due before then, and none that's due after. Each place and weight on its track is hers in that minute.
- It shows her true outline and weight every twelve hours from now, each grounding, the start of rocking,
  the roll and any order that isn't reached. Its last figures are those after the roll.
- A long scrape counts as one grounding, here and on the arrival's chart. If she's already scraping, the
  trial marks the next blow.
- A trial costs no time or ice, and sets no record. If you leave the helm and the line alone, the voyage
  does just what it showed, to the ton.

### Time and skipping

- A second is an hour, and fast forward triples that. Leaving the window pauses the voyage.
- **Proved:** a skip does nothing unless she's upright and under tow. It sails at the course and power in
  force to the next order, which it carries out, or for twelve hours if there's none. Later orders stand. It
  stops sooner only in the minute that the voyage ends or she starts to rock, so no warning is ever skipped.
  Its notice is given the true time and tons, and whether she was aground in any of its minutes.
- Fast forward needs the same upright tow, and neither works in the pause or the plan.
- After a skip, everything is just as if you'd watched with your hands off. The view jumps to the tow, the
  clock keeps its pace, and only the last minute's sounds are played.
- If the voyage goes on, the skip's notice replaces the last one's, and says if she's now rocking.

### The advice and the forecast

- The dots run 18 hours ahead and follow the plan, but only a trial foresees melting or a roll.
- **Proved:** any hour that's written by the dots is beside the place where the forecast has her then.
- The small chart shows where the orders fall, with the next one beneath it. After a turn by hand, they take
  up to half a second to follow.
- While she rocks, the advice is to tow on, or to turn away if she's aground or heading for a shore, and then
  to stop for the last two hours. It calls her aground until two hours after the last blow.
- It mentions planning for a voyage's first eight hours under tow, but not during a warning.
- In any window from 568 × 320 up that's at least half as wide again as it's tall, the advice covers neither
  the berg nor the tug under tow. On a phone that's on its side, it goes under the figures.

### The arrival's chart, records and sound

- The chart stamps her outline along the route, larger than life, with an area that stands for her weight. A
  lost berg's outline is empty, dashed and red, even over the first stamp.
- **Proved:** each stamp is labeled with the weight that was recorded for it, and the caption has the tons
  delivered. A label's estimated space never overlaps another's, or a mark that it was told of. Recording
  the stamps, finding the marks and keeping each label near its stamp are only tested.
- A weight moves aside for a mark, and a day is left out if there's no room for it.
- The chart lasts only until you leave it, unless you save it as a picture. The browser keeps each contract's
  best delivery and the sound switch, but not a voyage in progress.
- Turning the sound off ends any that's playing, and so does starting or giving up a voyage.

## Known limits

- With a mouse, dragging an order's arrow just after typing its course can add a stray order.
- A double click on Carry on closes Plan over a bad course's reason. One on Set sail, Start over or Sail
  again can reach the sea.
- On a short phone, notices can hide the tug when she's towed south. At 568 × 320, the figures can cover her
  when she's northwest of the berg.
- On the arrival's chart, a roll's dot can hide a grounding's cross or a lost berg's outline.
- On a keyboard with no Latin letters, A and D are the only letter keys that work.
- A berg that's wedged between an island and the coast can jump to and fro.

## The code

    stet prove      # proves the claims
    stet test       # runs the tests, many of them in Chromium
    stet release    # writes the site to site/dist

It's all in site/src.

- rules/ has the simulation and its claims, starting at voyage.stet, and paint/ draws the sea and the charts.
- app.stet is the outermost view. game.stet holds the voyage, wheel.stet the helm and planning.stet the trial.
- presses.stet settles what counts as a fresh press.
- watch.tests plays the page beside a twin of its voyage. That twin, the slow models, the spec functions and
  the figures and colors in claims and tests are copies on purpose, so keep them apart from what they check.

The page uses Stet's look, icons, dialog, toasts, tooltips and shortcuts. The plan's chart uses
extra/gestures and parts of extra/zoomable, but not its frame, since a drag may turn an arrow and the
lettering has to keep its size. The sea uses neither, since a drag steers. The orders are a short form
that always goes by time, and the figures are five totals, so neither needs extra/data_table or
extra/sortable. The steering keys are read by hand, because shortcuts reports only presses.
