# Reviews

## 2027-01-09, after "Call off a trip"

**No bug found.**

### What was tried

- Twelve towns of four days each under the inspector, with random waves, advice, calling off, markets,
  and barriers aimed at the viewer's truck. Six more of ten days each, with random taps, drags, window
  shapes and frame lengths. No rule broke, and nothing panicked.
- A month each with one, two and six markets, and with random barriers. The till never fell below
  277 coins, so "unless the till is empty" never came up.
- Calling off aboard, on rides from seven busy corners, with a barrier on each street of the route.
- Three cards up, with the longest words that the opening town gives, in twenty windows from 360 by
  550 and 640 by 320. The middle stayed clear, and both buttons stayed in reach.
- Lit routes by day, by night, in a driver's mist and over a barrier.
- The built page in Chromium, by mouse, keys and touch, at 1.5 device pixels to the pixel, with a
  right click, and a drag that ends on a panel. The GPU was drawn in software.

### For the owner to decide

Each begins in the town as the page opens. None breaks a stated rule.

1. **Calling off aboard can leave you waiting, with a card that has no button.** This is README.md's
   open question. Wave at Sous for Kannòt, and call it off on boarding Pasyans, after 27.3 seconds.
   The ride goes on for 39 seconds more, and a fresh wave is refused until it ends.
2. **A detour can make a ride much slower than walking, and there's no getting off.** README.md names
   this gap. Wave at Kaskad for Kafe, which is a walk of 19 seconds. On boarding Wanga Nègès, after
   10.8 seconds, close the bridge from Kaskad to Sous. The ride takes 47 seconds in place of 13.5,
   with no refund, and calling it off doesn't shorten it.
3. **A double click on the close button of "You've arrived" also stops following a driver.** At 1280
   by 720, wave at Kaskad for Lekòl, follow Lanmou, and double-click the button on arriving. The
   driver's card moves up, and its own close button takes the second click. The right third of "Call
   it off" is over the same spot.
4. **A lit route is painted over a barrier,** so a closed road looks open. Pause, close the road from
   Sous to Jalouzi, and pick Sous with Wave. The gold line covers the hatching and runs across the
   planks. The ticket asked only that trucks show.
5. **Advice can send you straight back to the corner that you've just given up on.** Wave at Vaniy for
   Kasav, and take all advice at once. After 36 seconds in vain at Lalin, the advice is Lalin again,
   which means walking a street and back. The trip takes 193 seconds, and the walk would take 43.

### What's called proved

In a scratch copy with all of these slips at once, `stet prove` still proved all 210 claims. The
program has none of them, and README.md now says where each proof stops.

- Boarding gives a rider the first stop that would do, and not the best.
- The town gives no advice once it has begun to run.
- Taking advice sends the viewer to some other corner than the one advised.
- An advised wait runs out in about a second, or at once if the viewer is there already.
- A corner remembers each departure twice.
- The 260 paces that are too few to wave for become 26.

## 2027-01-09, a second look

**Three small bugs, all in the page.** None is in the town's rules or its coins.

### What was tried

This looked where the review above didn't, mostly in the built page in Chromium, with a software GPU.

- Keys after each kind of button and dialog, notices in a dozen windows, and double clicks on buttons
  that go away.
- Three cards in 23 windows with a touch screen, whose type is larger. They all fit. A tap where a
  card's button is about to appear doesn't press it.
- The drivers' table, sorted while the town runs and with takings in the thousands. Dark mode, large
  type, windows from 1 by 1 to 7680 by 4320, and losing the GPU during a trip.
- Three days of random waves, advice, calling off, markets and barriers, with the page beside a twin
  of its town. The signboard, the trip's card and the drivers' table agreed at every check.
- Twenty days on fast forward, with drawing off. The JavaScript heap stayed under 6 MB, and frames
  got no slower.
- Barriers beside queues of trucks, comparing the picture with the town.

### Bugs

Each begins in the town as the page opens, at 1280 by 720 unless it says otherwise.

1. **The keys stop panning and zooming once a toolbar or zoom button has been pressed.**
   - *Input:* click Pause, and press `+`. Or click Zoom in, and press the left arrow. Clicking a tool,
     or opening the guide by its button and closing it, has the same effect.
   - *Right answer:* the view zooms or pans, as it does before the click. README.md says "Keys pan,
     zoom, pause and follow a driver".
   - *What happened:* the arrows, `+`, `-` and `0` do nothing, though `P` still works. Escape doesn't
     bring them back. A click on the map does, but that also uses the tool in hand.
2. **On a tablet or in half a screen, a notice covers the tools and takes their clicks.**
   - *Input:* at 960 by 900, take up Market, open one at Lapè, and click where Wave is.
   - *Right answer:* Wave can be seen and taken up, as it can at 1280 by 720 and on a phone.
   - *What happened:* "A market has opened at Lapè." lies over Wave, and Market stays in hand. With
     the pointer resting there, the notice was still up after 12 seconds. At 768 by 954 it covers
     Wave, Market and Barrier. It covered Wave at six widths from 720 to 1100, and
     at 1180 with a touch screen.
3. **A truck that leaves a queue is seen to turn into a closed street, and drive through the barrier.**
   - *Input:* pause after 50.4 seconds, when the signboard has 13:20 and 376 fares. Piti Piti, the
     orange truck, is on the road from Jalouzi to Sous, nearer to Jalouzi. Close the bridge from
     Kaskad to Sous, and go on.
   - *Right answer:* a truck that's shown on another street stays off the bridge. README.md says "No
     truck turns into a closed street", and excepts only one that's on it when it closes.
   - *What happened:* Piti Piti climbs to Sous, turns onto the closed bridge and drives through the
     planks to Kaskad. Only the picture breaks the rule, since the town had it on the bridge already.
     The chance is brief: in the first day, some truck is shown well short of its street for 70 of
     the 3,000 ticks.

### For the owner to decide

1. **The second half of a double click lands on the map, and uses the tool in hand.** Pause, wave at
   Lakwa for Bèlè, press `+`, and pick Sous. A double click on "Call it off" or "Take advice" then
   starts a new trip, from Sous to Lakansyèl. With Market in hand and no zoom, a double click on
   Lanmou in the drivers' table opens a market at Papay.
2. **While you follow a driver, the first pick of a wave pulls the view away.** At 390 by 664, pause,
   follow Lanmou, pan to Kenèp and pick it. Within a second the view is back at the truck, and Kenèp
   is out of sight.
3. **The middle isn't always clear.** At 640 by 320, a notice covers it. With the browser's type at 20
   pixels in place of 16, so do the three cards, which also overlap. With that type at 360 by 550,
   the trip's card reaches the middle, and the toolbar is wider than the window.
4. **"Call it off" is ignored while the GPU is away,** which is two seconds at least. The button can
   be pressed, and the trip goes on when the picture comes back.
