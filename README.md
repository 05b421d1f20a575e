# Towing the Shrinking Berg

A thirsty port has ordered an iceberg. Tow it north with one small tug, planning your turns hours
ahead while the ice melts, changes shape and threatens to roll. There are three contracts of about
two minutes each, and each ends in a chart of your route with the berg's outline stamped along it.

It's a web page that draws on a 2D canvas, written in Stet. Stet's pages are experimental, and this
one has been tried only in Chromium.

    stet run --watch    # serves it at http://127.0.0.1:8080, and needs Node 22.15 or later
    stet prove          # proves the claims
    stet test           # runs the tests, some of them in Chromium
    stet release        # writes the site to site/dist

## How to play

1. **Circle the berg,** inside the yellow ring, to make the line fast.
2. **Tow it to the green anchorage.** The dots show where it will go in the next 18 hours. Cold
   streams carry it north and spare the ice. Warm eddies eat the side that faces them.
3. **When it rocks, stop the engine.** It's about to roll and throw off the line. Then circle it again.

| To | Pointer or finger | Keys |
|-|-|-|
| Steer | Press or drag on the sea | Hold ← → or A D |
| Change power | Stop, Half, Full | ↑ ↓ or W S |
| Cast off, to tow from another side | Cast off | C |
| Fast forward | ⏩ | F |
| Pause, for the chart and help | ⏸ | P or Escape |
| Turn the sound on or off | In the pause | M |

## The rules that it keeps

**The cable can pull and can never push.** It's proved that the cable's tension is never negative,
that a slack cable has no force, and that no part of its force on the berg points away from the tug.
Applying that force to the berg and the tug is only tested, as is that ramming the berg doesn't move it.

**The berg rolls only when its melted shape is unstable, and it rocks first.** Unstable means that
somewhere it's less than 80% as wide as it's tall. It's proved that a berg rolls only when it's
unstable and has rocked for the whole warning, that it then does roll, and that no line stays on a
rolling berg. Working out widths from tons is only tested, as is that the warning is seven hours.
The rocking is drawn from the same state, and the drawing was checked by eye.

**Tons delivered plus tons melted or broken off equal the starting weight.** Ice is counted in whole
tons. It's proved that those three and the tons still afloat always add up to the starting weight,
that the three alone do once a voyage has ended, and that lost ice never comes back. That the page
shows those figures is only tested.

**Circling the berg attaches the tow.** It's proved that the step which lays the line makes it fast
only when the lap reaches a whole turn, counting back any way that the tug has retraced. Measuring
the tug's bearing is only tested, as is that a whole turn does make it fast.

Also only tested: the currents, the wind, melting, drag, grounding, the forecast, the charts, the
controls, and that each contract has a route that earns three stars. The forecast's dots were checked
by eye. Nobody has listened to the sounds, or played it by hand.

## Where the brief was silent

- A second is an hour. Fast forward triples that, but only while towing a berg that isn't rocking.
- A roll breaks off 3% of the berg, or 10% if the line is taut. It comes up with a new, stable outline.
- A berg grounds in the pale shallows, and loses ice on the side that struck. That can unbalance it too.
- A berg is delivered when its middle enters the anchorage, whether or not it's under tow.
- A berg that's down to 15% of its weight goes to pieces, and the rest counts as broken off.
- Pressing on the sea starts a stopped engine. Leaving the window pauses the voyage.
- The area of each outline on the arrival chart stands for its weight, and is larger than life.
- The browser keeps each contract's best delivery and the sound switch, but not a voyage in progress.

## The code

- site/src/rules/ is the simulation and its claims, with no vars or views. Start at voyage.stet.
- site/src/paint/ draws the sea and the charts.
- site/src/ has the state, in game.stet and wheel.stet, and the views, starting at app.stet.

It uses Stet's look, icons, dialog, toasts, tooltips and shortcuts. It leaves out extra/gestures and
extra/zoomable, since a drag steers the tug and the camera moves by itself, and extra/data_table,
since its only figures are five labeled totals. The two keys that are held to steer are read by hand,
because shortcuts reports only presses.
