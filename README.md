# Towing the Shrinking Berg

A thirsty port has ordered an iceberg. Tow it north with one small tug, planning your turns hours
ahead while the ice melts, changes shape and threatens to roll. There are three contracts of about
two minutes each, and each ends in a chart of your route with the berg's outline stamped along it.

It's a web page that draws on a 2D canvas, written in Stet. Stet's pages are experimental, and this
one has been tried only in Chromium.

    stet run --watch    # serves it at http://127.0.0.1:8080, and needs Node 22.15 or later
    stet prove          # proves the claims
    stet test           # runs the tests, some of them in Chromium
    stet release        # writes the site to site/dist

## How to play

1. **Circle the berg,** inside the yellow ring, to make the line fast.
2. **Tow it to the green anchorage.** The dots show where it will go in the next 18 hours. Cold
   streams carry it north and spare the ice. Warm eddies eat the side that faces them.
3. **Plan your turns,** and try them on the chart before you make them. See Planning, below.
4. **When it rocks, tow on, and be ready to stop.** It will roll in seven hours, and throw off the
   line. If it's aground, or the dots show a grounding, turn away from the shore instead.
5. **Stop the engine for the last two hours,** when the advice's panel turns yellow, and less will
   break off. Then circle it again.

| To | Pointer or finger | Keys |
|-|-|-|
| Steer | Press or drag on the sea | Hold ← → or A D |
| Change power | Stop, Half, Full | ↑ ↓ or W S |
| Plan | Plan | L |
| Cast off, to tow from another side | Cast off | C |
| Fast forward | ⏩ | F |
| Skip to the next order | Skip | N |
| Pause, for the chart and help | ⏸ | P or Escape |
| Turn the sound on or off | In the pause | M |

A button acts once for each press, whatever your other fingers are doing. Plan, Skip and Pause let go of
a finger that's steering. After the others it steers on, but starts a stopped engine only if it's pressed
afresh.

**For half a second after Carry on is clicked or tapped,** in the plan or the pause, a new press on the
sea neither steers nor starts the engine, so a double click can't spoil a plan. Closing either by a press
outside it has the same wait. Keys and buttons work at once, and there's no wait after closing by a key.

**For two seconds after a voyage ends,** the arrival's buttons are dimmed and do nothing, so a press too
many can't throw away the chart. A press that began sooner never counts, however long it's held.

**On a phone that's on its side,** the advice goes under the figures. It covers neither the berg nor the
tug, on any course under tow, in any window from 568 × 320 up that's at least half as wide again as it's
tall.

## Planning

While the line is fast, **Plan** stops the clock and opens a large chart, where you can give orders
ahead of time and see what they'll do. Carry on or Escape closes it and keeps the plan, and so does
L outside a field.

| To | Pointer or finger | Keys |
|-|-|-|
| Add an order | Press on her track | Fill in the row under the list, and press Enter |
| Turn an order, or the present course | Drag its arrow | Type its course, or press ↑ ↓ there |
| Change its hour or power | Choose in its row | The same. Space opens the list of hours |
| Remove it | ✕ in its row | Enter on that ✕ |
| See the berg, eddies and gales at an hour | The slider | ← → on the slider |
| Look closer, or further | Pinch, the wheel or + −, and drag the open sea | The + and − buttons |

- **An order** has a whole hour, later than now and at most 48 hours ahead, a course from 0 to 359, and
  Stop, Half or Full. A plan has up to eight, no two for the same hour, under a "Now" row that sets the
  present course and power. Anything else is refused with the reason, and changes nothing.
- **A course that you've just typed,** into "Now" or an order, is kept when the plan closes. If it's bad or
  empty, the plan stays open instead, with the reason and the old course, and the next press closes it. A
  reason that was already showing doesn't hold it open, and closing never adds the row under the list.
- **The trial** sails the plan for 48 hours, or until she rolls, is delivered or goes to pieces. It
  shows her track, her outline and weight every twelve hours, each grounding, the start of rocking and
  the roll, and marks an order that it doesn't reach. It costs nothing. Leave the helm and the line
  alone, and the voyage does just what it showed.
- **At sea,** each order takes effect as its hour begins, and leaves the plan. Your own hand acts at
  once, and later orders stand. One that falls due while you're steering sets only the power. The
  dots follow the plan, and the small chart shows where its orders fall, with the next one beneath it.
- **A roll or casting off cancels the plan,** and so does choosing Stop at sea in a warning's last two
  hours. A notice says so if any order was left. Every voyage starts without a plan.

## Skipping

**Skip** moves the voyage on at once to the minute of the next order, and carries it out. With no order
left, it moves on twelve hours. It saves only the wait: the berg, the tug, the tons and the charts are
just as if you'd watched with your hands off, and a voyage that ends on the way ends in that minute.

- **It needs the line to be fast,** and does nothing in the pause or the plan. A held key skips once.
- **It never skips a warning.** It stops short in the minute that she starts to rock, with the orders
  still standing, and is unavailable while she rocks, as fast forward is. The request for Skip didn't
  mention rolls, but the brief says that she rocks as a warning first, and nobody would see a skipped one.
- **A key or finger that's steering is let go first,** and steers again only once it's pressed afresh.
- **Afterwards** the view is on the berg and the tug at once, and the clock keeps its pace. If the voyage
  goes on, a notice gives the time skipped and the tons lost, says if she was aground or is now
  rocking, and replaces the last skip's.

## The rules that it keeps

The proofs are about the simulation. The page around it is only tested: reading keys and presses,
running the clock, bringing the plan up to date each minute, and what's worded or drawn, apart from the
labels named below. So is measuring distances, bearings and courses. The proofs say nothing about a call
that panics.

**The cable can pull and can never push.**
- Proved: its force on the berg and on the tug never points away from the other, and it has no force when
  it's slack or off. Each ends a minute moving as it would have with no cable, or else more toward the
  other, unless it strikes something or the berg starts to roll. Unless the berg is aground, only its own
  velocity moves it.
- Only tested: that the cable does haul the berg along and swing it round, that ramming doesn't move the
  berg, and that no force comes out as "not a number".

**The berg rolls only when its melted shape is unstable, and it rocks first.** Unstable means that
somewhere it's less than 80% as wide as it's tall.
- Proved: a stable berg stays upright. An unstable one rocks for seven hours, rolls for two and settles,
  unless the voyage ends first. Nothing that the player does can roll it sooner, and no line stays on a
  rolling berg.
- Only tested: working out its widths from its tons.

**Tons delivered plus tons melted or broken off equal the starting weight.**
- Proved: that holds to the ton once a voyage has ended, and until then with the tons afloat counted in.
  Lost ice never comes back. A roll breaks off 10% if the engine is running and the line is taut in that
  minute, and otherwise 3%, each rounded down. So with the engine stopped or the line off, it's 3%.
- Only tested: judging whether a line that's made fast is taut.

**Circling the berg attaches the tow.**
- Proved: the line is made fast as soon as the tug is a whole turn, either way, from any point of its lap,
  and no sooner. A wobble costs only the way retraced. Leaving the ring starts the lap again. So does a
  roll, and no line can be laid until it's over.

**A voyage ends in the anchorage, or when the berg is spent.**
- Proved: she's delivered in the minute that her middle reaches the anchorage. Elsewhere she goes to
  pieces in the minute that she falls under 15% of her weight. Neither happens at any other time.

**The arrival chart shows the route, and the dwindling outline.**
- Proved: each stamp gets a label with the weight that was recorded for it, and the caption has the tons
  delivered. The space allowed for a label, which is estimated from its count of letters, never overlaps
  another's, or a mark that it was told of.
- Only tested: that the route and the stamps are recorded truly, that the labels are told of every mark,
  and that each label is near its stamp.

**The forecast's marks give their true hours.**
- Proved: any hour that's written is beside the place where the forecast has the berg at that hour.
- Only tested: that the marks are drawn at all, and that the berg then goes there.

**A plan holds only orders that can be given.**
- Proved: it has at most eight, listed by time, with no two for one hour and each course from 0 to 359.
  Adding or changing one is refused if it would break that rule, or if its hour isn't in the next 48, and
  never otherwise. A refusal has a true reason, and changes nothing.

**An order takes effect on its hour, once.**
- Proved: when the plan is brought up to date, the next order is carried out if its hour has begun, and
  never sooner. It then leaves the plan. If you're steering, it sets only the power. If the line is off,
  every order is cancelled.
- Also proved: choosing Stop at sea, under tow in a warning's last two hours, cancels the plan. No other
  choice of power at sea does. For the rest of those hours, neither an old order nor a press on the sea
  starts the engine.
- An order can still start the engine before she rolls if you add it after that Stop, if you stopped
  earlier, or if you stopped in the plan's "Now" row.

**The trial tells the truth, and costs nothing.**
- Proved: a trial is sailed by the same rules as the voyage, each minute at the course and power that the
  plan gives it. It ends after 48 hours, or at the first roll, delivery or breakup. It reaches each order
  that's due before then, and none that's due after. Each place and weight along its track is the one
  that she has in that minute of the trial.
- Only tested: that the real voyage then does the same, to the ton, at several frame rates, through a
  pause and in fast forward. So are the trial's outlines and marks, and that planning leaves the clock,
  the ice and the records alone.

**A skip saves only the wait, and never passes a warning.**
- Proved: it does nothing unless she's upright and under tow. It sails at the course and power in force,
  as far as the next order's minute, or for twelve hours if there's none. It stops sooner only if the
  voyage ends or she starts to rock, so no rocking or roll is ever skipped. If she reaches the order's
  minute still under way, that order is carried out, and the later ones stand. The notice is given the
  true minutes and tons, and whether she was aground.
- Only tested: that the berg, the tug and the charts end up just as if you'd watched.

What's proved of the orders in a trial or a skip assumes that none is already overdue when it begins.

Also only tested: the currents, the wind and waves, melting, drag, grounding, the forecast, the advice,
and that each contract has a route that earns three stars. Tests read the cable, the forecast's dots and
the rocking from the canvas. They read the route, the outlines and the marks from the arrival chart, and
for one delivered voyage from the saved picture too.

The controls are only tested, in Chromium: each button under two fingers, both waits by each way of
pressing, and typed courses by each way of closing the plan. So is the advice's place, against tows that
stop and turn about at random, in eighteen sizes of window.

No test checks how the days or the scenery are drawn, or the colors of the advice's panel. Tests see when
a sound is played or ended, but not how it sounds. Nobody has listened to the sounds, or played it by hand.

## Where the brief was silent

- A second is an hour. Fast forward triples that, but only while towing a berg that isn't rocking.
- A roll breaks off 3% of the berg, or 10% if the engine is running, at Half or Full, and the line is
  taut in the minute that she goes over. She comes up with a new, stable outline.
- The news of a roll gives all that broke off in that minute, so it counts any blow from a shore too,
  and the rest of a berg that goes to pieces.
- A berg grounds in the pale shallows, and loses ice on the side that struck. That can make it
  unstable, just as melting can, and it then gives the same seven hours' warning.
- The advice takes a berg to be aground until two hours after the last blow.
- The dots follow the plan, but take the berg as it is. Only a trial foresees melting or a roll.
- Stop in the plan's "Now" row never cancels the plan, since the trial there shows what will follow.
- An order that's due in the very minute of a roll, or of the voyage's end, isn't reached.
- A trial counts a long scrape as one grounding, as the arrival chart does. If she's already scraping,
  it marks the next blow. Its twelve hours are counted from now, and its outlines are at their true size.
- What a trial says a roll breaks off is what the news will say. Its last figures are those after the roll.
- After a turn by hand, the orders on the small chart take up to half a second to follow.
- A skip's notice says that she was aground if she touched in any of its minutes, even in a scrape that
  began earlier. Only the sounds of a skip's last minute are played.
- The advice mentions planning for a voyage's first eight hours under tow, but not during a warning.
- A berg is delivered when its middle enters the anchorage, whether or not it's under tow.
- A berg that's down to less than 15% of its weight goes to pieces, and the rest counts as broken off.
- Pressing on the sea starts a stopped engine, except in a warning's last two hours under tow.
- Leaving the window pauses the voyage.
- The area of each outline on the arrival chart stands for its weight, and is larger than life.
- A lost berg's outline is empty, dashed and red, even where it lies over the first stamp.
- A weight on that chart moves aside for a mark, and a day is left out if there's no room for it.
- The arrival chart lasts only until it's left, unless it's saved as a picture.
- Turning the sound off ends any that's playing, and so does starting or giving up a voyage.
- The browser keeps each contract's best delivery and the sound switch, but not a voyage in progress.

## The code

- site/src/rules/ is the simulation and its claims, with no vars or views. Start at voyage.stet,
  and for planning at plan.stet, trial.stet and skip.stet.
- site/src/paint/ draws the sea and the charts.
- site/src/ has the state, in game.stet, wheel.stet and planning.stet, and the views, starting at app.stet.
- site/src/presses.stet hears every press on the page, and clicks a button for a finger that isn't alone.
- site/src/watch.tests plays the page beside a twin of its voyage, for tests of what's drawn.

It uses Stet's look, icons, dialog, toasts, tooltips and shortcuts. The plan's chart uses
extra/gestures, and the rules and buttons of extra/zoomable. It leaves out the Zoomable frame itself,
since a drag there may turn an arrow, and the lettering has to keep its size. The sea uses neither,
since a drag steers the tug and the camera moves by itself. It leaves out extra/data_table, since its
only figures are five labeled totals, and the orders are a form of at most nine rows that's never
sorted or filtered. Nor can they be dragged into order with extra/sortable, since they go by time. The
two keys that are held to steer are read by hand, because shortcuts reports only presses.
