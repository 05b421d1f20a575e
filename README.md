# Towing the Shrinking Berg

A thirsty port has ordered an iceberg. Tow it north with one small tug, planning your turns hours
ahead while the ice melts, changes shape and threatens to roll. There are three contracts of about
two minutes each, and each ends in a chart of your route with the berg's outline stamped along it.

It's a web page that draws on a 2D canvas, written in Stet. Stet's pages are experimental, and this
one has been tried only in Chromium.

    stet run --watch    # serves it at http://127.0.0.1:8080, and needs Node 22.15 or later
    stet prove          # proves the claims
    stet test           # runs the tests, some of them in Chromium
    stet release        # writes the site to site/dist

## How to play

1. **Circle the berg,** inside the yellow ring, to make the line fast.
2. **Tow it to the green anchorage.** The dots show where it will go in the next 18 hours. Cold
   streams carry it north and spare the ice. Warm eddies eat the side that faces them.
3. **Plan your turns,** and try them on the chart before you make them. See Planning, below.
4. **When it rocks, tow on, and be ready to stop.** It will roll in seven hours, and throw off the
   line. If it's aground, or the dots show a grounding, turn away from the shore instead.
5. **Stop the engine for the last two hours,** when the advice's panel turns yellow, and less will
   break off. Then circle it again.

| To | Pointer or finger | Keys |
|-|-|-|
| Steer | Press or drag on the sea | Hold ← → or A D |
| Change power | Stop, Half, Full | ↑ ↓ or W S |
| Plan | Plan | L |
| Cast off, to tow from another side | Cast off | C |
| Fast forward | ⏩ | F |
| Skip to the next order | Skip | N |
| Pause, for the chart and help | ⏸ | P or Escape |
| Turn the sound on or off | In the pause | M |

## Planning

While the line is fast, **Plan** stops the clock and opens a large chart, where you can give orders
ahead of time and see what they'll do. Carry on or Escape closes it and keeps the plan, and so does
L outside a field.

| To | Pointer or finger | Keys |
|-|-|-|
| Add an order | Press on her track | Fill in the row under the list, and press Enter |
| Turn an order, or the present course | Drag its arrow | Type its course, or press ↑ ↓ there |
| Change its hour or power | Choose in its row | The same. Space opens the list of hours |
| Remove it | ✕ in its row | Enter on that ✕ |
| See the berg, eddies and gales at an hour | The slider | ← → on the slider |
| Look closer, or further | Pinch, the wheel or + −, and drag the open sea | The + and − buttons |

- **An order** has a whole hour, later than now and at most 48 hours ahead, a course from 0 to 359, and
  Stop, Half or Full. A plan has up to eight, no two for the same hour, under a "Now" row that sets the
  present course and power. Anything else is refused with the reason, and changes nothing.
- **The trial** sails the plan for 48 hours, or until she rolls, is delivered or goes to pieces. It
  shows her track, her outline and weight every twelve hours, each grounding, the start of rocking and
  the roll, and marks an order that it doesn't reach. It costs nothing. Leave the helm and the line
  alone, and the voyage does just what it showed.
- **At sea,** each order takes effect as its hour begins, and leaves the plan. Your own hand acts at
  once, and later orders stand. One that falls due while you're steering sets only the power. The
  dots follow the plan, and the small chart shows where its orders fall, with the next one beneath it.
- **A roll or casting off cancels the plan,** and so does choosing Stop at sea in a warning's last two
  hours. A notice says so if any order was left. Every voyage starts without a plan.

## Skipping

**Skip** moves the voyage on at once to the minute of the next order, and carries it out. With no order
left, it moves on twelve hours. It saves only the wait: the berg, the tug, the tons and the charts are
just as if you'd watched with your hands off, and a voyage that ends on the way ends in that minute.

- **It needs the line to be fast,** and does nothing in the pause or the plan. A held key skips once.
- **It never skips a warning.** It stops short in the minute that she starts to rock, with the orders
  still standing, and is unavailable while she rocks, as fast forward is. The request for Skip didn't
  mention rolls, but the brief says that she rocks as a warning first, and nobody would see a skipped one.
- **A key or finger that's steering is let go first,** and steers again only once it's pressed afresh.
- **Afterwards** the view is on the berg and the tug at once, and the clock keeps its pace. If the voyage
  goes on, a notice gives the time skipped and the tons lost, says if she was aground or is now
  rocking, and replaces the last skip's.

## The rules that it keeps

**The cable can pull and can never push.** It's proved that in every minute of a voyage no part of
the cable's force on the berg or on the tug points away from the other, and that it has no force when
it's slack or off the berg. It's also proved that each ends the minute moving as it would have with no
cable, or else more toward the other. That second proof leaves out the berg in a minute when it's
aground or starts to roll, and the tug when it touches ice or shore. Unless the berg is aground, it's
proved that only its own velocity moves it. That the cable does haul the berg along is only tested, as
are the way that it swings the berg round, that ramming the berg doesn't move it, and that no force
ever comes out as "not a number".

**The berg rolls only when its melted shape is unstable, and it rocks first.** Unstable means that
somewhere it's less than 80% as wide as it's tall. It's proved that a stable berg stays upright, and
that an unstable one rocks for seven hours, rolls for two and settles, unless the voyage ends first.
No orders can roll a berg in less than seven hours from when it starts to rock, and no line stays on
a rolling berg. Working out widths from tons is only tested, as is that the berg is drawn rocking.

**Tons delivered plus tons melted or broken off equal the starting weight.** Ice is counted in whole
tons. It's proved that those three and the tons still afloat always add up to the starting weight,
that the three alone do once a voyage has ended, and that lost ice never comes back. It's proved that
a roll breaks off 10% if the engine is running and the line is taut in that minute, and otherwise 3%,
each rounded down. So with the engine stopped or the line off it's 3%, whatever the wind and current
do. Judging whether a line that's made fast is taut is only tested, as is that the page's panels show
those figures.

**Circling the berg attaches the tow.** Unless the berg is rolling, it's proved that the line is made
fast as soon as the tug is a whole turn, either way, from any point that it has reached in this lap,
and that nothing less does it. Until then, it's proved that the lap is the longest such stretch that
ends at the tug, so a wobble costs only the way retraced. Leaving the ring starts the lap again, and
so does a roll. Measuring the tug's bearing, to the nearest degree, is only tested, as is that the
percentage, the arc and the laid line show that stretch.

**A voyage ends in the anchorage, or when the berg is spent.** It's proved that a berg is delivered
in just the minute that its middle reaches the anchorage, and that elsewhere it goes to pieces in just
the minute that it falls under 15% of its weight. Measuring a distance, here and for the ring and the
cable, is only tested.

**The arrival chart shows the route, and the dwindling outline.** It's proved that the chart is given
a label for each stamp with that stamp's own weight, and a caption with the tons delivered. It's proved
that the space allowed for a weight or a day never overlaps another's, or a mark that was found. That
space is estimated from the count of letters. Finding the marks is only tested, as are that each label
is near its stamp, that each stamp holds the berg's true weight and outline, the wording of a number
and all that's drawn. A test reads the route, each outline and each roll's mark from the screen and
from the saved picture, for one delivered voyage. Others read each grounding's cross, and the stamp of
a berg that's lost.

**The forecast's marks give their true hours.** It's proved that each hour that's written is beside the
place where the forecast has the berg at that hour. That the marks are drawn at all, and that the berg
then goes there, are only tested.

**A plan holds only orders that can be given.** It's proved that it has at most eight, listed by time,
with no two for one hour and each course from 0 to 359. It's proved that adding or changing one is
refused just when it would be a ninth, its hour is taken or out of range, or its course is, that the
reason given is a true one, and that a refusal changes nothing. Reading what's typed, finding the hour
or the arrow under a press, and the wording of a reason are only tested.

**An order takes effect on its hour, once.** It's proved that bringing the plan up to a minute carries
out the next order just when its hour has begun, takes it off the plan, and leaves the course to a
player who's steering. It's proved that no order is left once the line is off, and that choosing a
power cancels the plan just when it's Stop in a warning's last two hours under tow. From such a Stop
until those hours end, it's proved that no order or press on the sea starts the engine. That the page
does this every minute, gives the notice and starts each voyage without a plan is only tested, as is
turning a compass course into the angle that's steered.

**The trial tells the truth, and costs nothing.** It's proved that a trial sails by the voyage's own
minutes, so the rules above hold in it too, and that each minute has the course and power of the latest
order whose hour has begun. It's proved that it ends after 48 hours or at the first roll, delivery or
breakup, that it reaches each order that's due before its end and none that's due after, and that each
place and weight along its track is the berg's in the minute given. That the page's voyage then does
the same is only tested, to the ton, at several frame rates, through a pause and in fast forward. So are
the trial's outlines, marks and words, and that planning leaves the clock, the ice and the records alone.

**A skip saves only the wait, and never passes a warning.** It's proved that each minute that's skipped is
sailed at the course and power in force, and that a skip ends on the next order's minute, or after twelve
hours, unless the voyage ends or she starts to rock first. It's proved that it carries out that order just
when she's still under way in that minute, leaves the later ones standing, and leaves none overdue for the
next skip. It's proved that she never rolls in a skip, that no minute of rocking goes by in one, and that
one changes nothing unless she's upright and under tow. The minutes, the tons and the grounding that the
notice is given are proved true. That the berg, the tug and the charts end up just as if they'd been
watched is only tested, as are the button, the key, letting go, the view and the notice's wording.

The proofs say nothing about a call that panics. Also only tested: the currents, the wind and waves,
melting, drag, grounding, the forecast, the advice, the controls, the pace of the clock, and that each
contract has a route that earns three stars. Tests read the cable, the forecast's dots and the rocking
from the canvas. No test checks how the days or the scenery are drawn, or the colors of the advice's
panel. Tests see when a sound is played or ended, but not how it sounds. Nobody has listened to the
sounds, or played it by hand.

## Where the brief was silent

- A second is an hour. Fast forward triples that, but only while towing a berg that isn't rocking.
- A roll breaks off 3% of the berg, or 10% if the engine is running, at Half or Full, and the line is
  taut in the minute that she goes over. She comes up with a new, stable outline.
- The news of a roll gives all that broke off in that minute, so it counts any blow from a shore too,
  and the rest of a berg that goes to pieces.
- A berg grounds in the pale shallows, and loses ice on the side that struck. That can make it
  unstable, just as melting can, and it then gives the same seven hours' warning.
- The advice takes a berg to be aground until two hours after the last blow.
- The dots follow the plan, but take the berg as it is. Only a trial foresees melting or a roll.
- Stop in the plan's "Now" row never cancels the plan, since the trial there shows what will follow.
- An order that's due in the very minute of a roll, or of the voyage's end, isn't reached.
- A trial counts a long scrape as one grounding, as the arrival chart does. If she's already scraping,
  it marks the next blow. Its twelve hours are counted from now, and its outlines are at their true size.
- What a trial says a roll breaks off is what the news will say. Its last figures are those after the roll.
- After a turn by hand, the orders on the small chart take up to half a second to follow.
- A skip's notice says that she was aground if she touched in any of its minutes, even in a scrape that
  began earlier. Only the sounds of a skip's last minute are played.
- The advice mentions planning for a voyage's first eight hours under tow, but not during a warning.
- A berg is delivered when its middle enters the anchorage, whether or not it's under tow.
- A berg that's down to less than 15% of its weight goes to pieces, and the rest counts as broken off.
- Pressing on the sea starts a stopped engine, except in a warning's last two hours under tow.
- Leaving the window pauses the voyage.
- The area of each outline on the arrival chart stands for its weight, and is larger than life.
- A lost berg's outline is empty, dashed and red, even where it lies over the first stamp.
- A weight on that chart moves aside for a mark, and a day is left out if there's no room for it.
- The arrival chart lasts only until it's left, unless it's saved as a picture.
- Turning the sound off ends any that's playing, and so does starting or giving up a voyage.
- The browser keeps each contract's best delivery and the sound switch, but not a voyage in progress.

## The code

- site/src/rules/ is the simulation and its claims, with no vars or views. Start at voyage.stet,
  and for planning at plan.stet, trial.stet and skip.stet.
- site/src/paint/ draws the sea and the charts.
- site/src/ has the state, in game.stet, wheel.stet and planning.stet, and the views, starting at app.stet.
- site/src/watch.tests plays the page beside a twin of its voyage, for tests of what's drawn.

It uses Stet's look, icons, dialog, toasts, tooltips and shortcuts. The plan's chart uses
extra/gestures, and the rules and buttons of extra/zoomable. It leaves out the Zoomable frame itself,
since a drag there may turn an arrow, and the lettering has to keep its size. The sea uses neither,
since a drag steers the tug and the camera moves by itself. It leaves out extra/data_table, since its
only figures are five labeled totals, and the orders are a form of at most nine rows that's never
sorted or filtered. Nor can they be dragged into order with extra/sortable, since they go by time. The
two keys that are held to steer are read by hand, because shortcuts reports only presses.
