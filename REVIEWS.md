# Reviews

## 2027-01-09, of b0c1118

**Tried.** I played the page in headless Chromium, in real time, with mouse, key and touch input sent
through its DevTools, in windows from 320x568 to 1280x800. That covered quick and held presses, a full
plan, odd courses, hours at each limit, the pause, starting over, rolls, deliveries, the saved chart, and
storage that was full or unreadable. I didn't try a real phone, another browser or the sound.

The rules held. In 150 voyages under random plans, over all three contracts, the trial, the watched
voyage and the skipped one were always equal, and the tons added up in every minute under tow. I also
towed on 36 courses in each contract, many into a shore, and cast off at several hours. The tug could
always make fast again. All four bugs are in the page's controls and layout.

### Bugs, worst first

**1. One press too many on Skip throws away the arrival chart.**
- Input: on a touch screen of 390x664, tow the Cold River until the next skip will deliver her for a
  star. Tap Skip, and tap the same spot again 0.8 s later. Or, at 1000x600, Tab to Skip and press Enter
  twice, 0.3 s apart.
- Right: the arrival and its chart stay. The ticket says that the voyage ends "as usual", and expects
  quick presses of Skip. Nothing at sea says which press will be the last.
- Seen: the second press works "Next contract", and the title appears. The chart is gone for good, and
  on the phone it was never on the screen. The best weight is kept. Holding Enter is harmless, and so
  was a second tap within half a second.

**2. While a finger is steering, a tap on Skip does nothing. Nor does one on Stop or Plan.**
- Input: on a touch screen of 390x750, under tow on Day 1, with an order for 030° at Half on Day 2,
  10:00. Keep one finger on the sea, and tap Skip with another.
- Right: it skips to Day 2, 10:00, at 030° and Half. The ticket and README.md both say that a "finger
  that's steering is let go first", for Skip as for Plan.
- Seen: the clock stays on Day 1, no notice comes, and the finger goes on steering. Tapped the same way,
  Plan doesn't open, and Stop leaves the engine at Full. In a warning, that would cost 10% of the berg in
  place of 3%. Skip works once the first finger is lifted.

**3. A course that's typed just before closing the plan can be dropped without a word.**
- Input: in Plan, with "Now" at 090°, type 360 over it, meaning north, and tap Carry on. Or type 0, and
  press Escape. An order's course does the same.
- Right: README.md says that a course outside 0 to 359 is "refused with the reason", so the player should
  get to read it. It also says that Escape, like Carry on, "keeps the plan", and Carry on does keep a
  good course that has just been typed.
- Seen: both times the plan closes and she sails on at 090°. No reason is showing at sea, or when Plan
  is opened again.

**4. On a small phone that's on its side, the advice covers the berg.**
- Input: tow the Cold River at 000° and Full, skip once, and look at it in a window of 568x320 or 667x331.
- Right: the berg is in view after a skip, as the ticket says, and as it is at 844x390.
- Seen: the advice's panel lies over about half of the berg, and stays there as she's towed north. At
  667x375 and 640x360 it covers only her southern edge.

### For the owner to decide

- **Should an early Stop hold through the roll?** Only a Stop in a warning's last two hours cancels the
  plan. I pressed Stop with seven hours to go, and an order at Full still to come. The advice said "Keep
  the engine stopped", the order then started it, and the advice changed to "Stop the engine!" with about
  a second left. The roll broke off 883,349 t, where 3% would have been about 265,000 t.
- **Should a double click on Carry on steer?** Its second click lands on the sea. That turned a planned
  000° into 058° with a mouse, and into 022° with a finger, so she no longer did what the trial showed.
- **Should Skip stop for a warning?** It stops when she starts to rock, and is unavailable while she does.
  README.md says so, and it fits the brief, but the ticket asks only that the line be fast.

## 2027-01-09, a second look, of 9c23c09

**Tried.** I looked where the review above didn't, again in headless Chromium with input sent through its
DevTools. The code hasn't changed since, so its findings still stand, and aren't repeated here.

These all worked: circling by keys alone, keys after the focused button is disabled, a mouse that's let go
off the sea or held into the pause, two mouse buttons at once, a double click on ✕, arrows and typed words
in the plan's fields, zooming, and deliveries in two tabs, which kept both records. Tones start, and end
when the sound is turned off, but I didn't hear them. I didn't try a real phone or another browser.

In the rules, I towed on 24 courses in each contract, and made fast again after each roll. Neither the
berg nor the tug ever got onto land, and in the first tow the dots gave at least 15 hours' warning of the
first grounding. A voyage that's never touched does end. I found nothing against a proved rule.

### Bugs, worst first

**1. Dragging an order's arrow just after typing its course can add an order instead.**
- Input: with a mouse at 1280x800, make fast on the Cold River and open Plan. Set "Now" to 000°, and add
  000° for Day 2, 04:00. Type 90 over that order's course, without Enter. Its arrow still points north.
  Press on the arrow's head, and drag it due west of its pin.
- Right: one order, at 270°. README.md says that dragging an arrow turns its order. That's what happens
  with a finger, or if nothing was typed.
- Seen: the order is at 090°, and there's a second that nobody asked for, 248° on Day 2, 09:00. She ends
  the trial with 9,306,909 t and 4% stability, in place of 9,603,861 t and 30%.

**2. On a short phone, a skip's notice hides the tug when she's towed to the south or southeast.**
- Input: on a touch screen of 375x553, make fast on the Cold River. Tow at 000° for two skips, set "Now"
  to 135°, and skip twice more. Or set 135° as soon as she's fast, and skip once.
- Right: the ticket and README.md say that the berg and the tug are in view at once after a skip.
- Seen: the tug is wholly under the notice. In the second case "The tow is made fast" is still up, and
  the two hide the tug and the berg's southern edge. The tug was under a notice at 320x568 too, and at
  390x664 on 180°. At 390x750 and 844x390, with one notice up, it stayed in view on 180°.

**3. On the arrival chart, a roll's dot hides a grounding's cross, or a lost berg's outline.**
- Input: on the Teeth, make fast, tow at 330° and Full, and leave her alone once she has rolled. Or tow
  the Cold River at 000° and Full throughout, making fast again after each roll.
- Right: each mark can be made out. README.md gives a lost berg an outline that's "empty, dashed and red",
  and the chart's key promises a ✕ where she was aground.
- Seen: on the Teeth, at 1000x760, her last outline is under a dot, and the saved picture has only scraps
  of it. Another dot and a cross make one red blob. On the Cold River she ground on the north shore for
  days, and the only cross was half under a dot in one voyage, and all but gone in another. Deliveries
  aren't spared: in 8 of 72 voyages sailed in the rules, a later roll fell within two pixels of a cross.

**4. With a Russian keyboard layout, A and D steer, but the other letter keys do nothing.**
- Input: under tow, press the keys S, N, L, F, C, P and M as that layout sends them, such as "т" for N.
- Right: they give their orders, as README.md and the help list them, and as A and D do in that layout.
- Seen: nothing happens. The arrows, Escape and the buttons don't depend on the layout, but Skip, Plan,
  Cast off and Fast forward have no other key.

### For the owner to decide

- **Should a tap on an order's pin add another order?** On a phone, a tap 4 pixels from the middle of the
  pin for Day 2, 04:00 added one for 05:00, whose pin lies over it. Dragging the arrow then turned the
  first to 090°, and the second brings her back to 000° an hour later. The list does show both.
- **Should the cable pass over an island?** On the Teeth at 345° and Full, after two skips, the tug is
  north of a skerry and the berg is aground south of it, with the cable taut straight across the rock.
- **Should ↑ and ↓ in a course go round past north?** ↓ at 000 is refused, as README.md says, and doesn't
  give 359. Most of a tow is near north, so a small turn to port has to be typed or dragged.
