# Reviews

## 2027-01-09, of b0c1118

**Tried.** I played the page in headless Chromium, in real time, with mouse, key and touch input sent
through its DevTools, in windows from 320x568 to 1280x800. That covered quick and held presses, a full
plan, odd courses, hours at each limit, the pause, starting over, rolls, deliveries, the saved chart, and
storage that was full or unreadable. I didn't try a real phone, another browser or the sound.

The rules held. In 150 voyages under random plans, over all three contracts, the trial, the watched
voyage and the skipped one were always equal, and the tons added up in every minute under tow. I also
towed on 36 courses in each contract, many into a shore, and cast off at several hours. The tug could
always make fast again. All four bugs are in the page's controls and layout.

### Bugs, worst first

**1. One press too many on Skip throws away the arrival chart.**
- Input: on a touch screen of 390x664, tow the Cold River until the next skip will deliver her for a
  star. Tap Skip, and tap the same spot again 0.8 s later. Or, at 1000x600, Tab to Skip and press Enter
  twice, 0.3 s apart.
- Right: the arrival and its chart stay. The ticket says that the voyage ends "as usual", and expects
  quick presses of Skip. Nothing at sea says which press will be the last.
- Seen: the second press works "Next contract", and the title appears. The chart is gone for good, and
  on the phone it was never on the screen. The best weight is kept. Holding Enter is harmless, and so
  was a second tap within half a second.

**2. While a finger is steering, a tap on Skip does nothing. Nor does one on Stop or Plan.**
- Input: on a touch screen of 390x750, under tow on Day 1, with an order for 030° at Half on Day 2,
  10:00. Keep one finger on the sea, and tap Skip with another.
- Right: it skips to Day 2, 10:00, at 030° and Half. The ticket and README.md both say that a "finger
  that's steering is let go first", for Skip as for Plan.
- Seen: the clock stays on Day 1, no notice comes, and the finger goes on steering. Tapped the same way,
  Plan doesn't open, and Stop leaves the engine at Full. In a warning, that would cost 10% of the berg in
  place of 3%. Skip works once the first finger is lifted.

**3. A course that's typed just before closing the plan can be dropped without a word.**
- Input: in Plan, with "Now" at 090°, type 360 over it, meaning north, and tap Carry on. Or type 0, and
  press Escape. An order's course does the same.
- Right: README.md says that a course outside 0 to 359 is "refused with the reason", so the player should
  get to read it. It also says that Escape, like Carry on, "keeps the plan", and Carry on does keep a
  good course that has just been typed.
- Seen: both times the plan closes and she sails on at 090°. No reason is showing at sea, or when Plan
  is opened again.

**4. On a small phone that's on its side, the advice covers the berg.**
- Input: tow the Cold River at 000° and Full, skip once, and look at it in a window of 568x320 or 667x331.
- Right: the berg is in view after a skip, as the ticket says, and as it is at 844x390.
- Seen: the advice's panel lies over about half of the berg, and stays there as she's towed north. At
  667x375 and 640x360 it covers only her southern edge.

### For the owner to decide

- **Should an early Stop hold through the roll?** Only a Stop in a warning's last two hours cancels the
  plan. I pressed Stop with seven hours to go, and an order at Full still to come. The advice said "Keep
  the engine stopped", the order then started it, and the advice changed to "Stop the engine!" with about
  a second left. The roll broke off 883,349 t, where 3% would have been about 265,000 t.
- **Should a double click on Carry on steer?** Its second click lands on the sea. That turned a planned
  000° into 058° with a mouse, and into 022° with a finger, so she no longer did what the trial showed.
- **Should Skip stop for a warning?** It stops when she starts to rock, and is unavailable while she does.
  README.md says so, and it fits the brief, but the ticket asks only that the line be fast.
