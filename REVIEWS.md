# Reviews

## 2027-01-09, after "Call off a trip"

**No bug found.**

### What was tried

- Twelve towns of four days each under the inspector, with random waves, advice, calling off, markets,
  and barriers aimed at the viewer's truck. Six more of ten days each, with random taps, drags, window
  shapes and frame lengths. No rule broke, and nothing panicked.
- A month each with one, two and six markets, and with random barriers. The till never fell below
  277 coins, so "unless the till is empty" never came up.
- Calling off aboard, on rides from seven busy corners, with a barrier on each street of the route.
- Three cards up, with the longest words that the opening town gives, in twenty windows from 360 by
  550 and 640 by 320. The middle stayed clear, and both buttons stayed in reach.
- Lit routes by day, by night, in a driver's mist and over a barrier.
- The built page in Chromium, by mouse, keys and touch, at 1.5 device pixels to the pixel, with a
  right click, and a drag that ends on a panel. The GPU was drawn in software.

### For the owner to decide

Each begins in the town as the page opens. None breaks a stated rule.

1. **Calling off aboard can leave you waiting, with a card that has no button.** This is README.md's
   open question. Wave at Sous for Kannòt, and call it off on boarding Pasyans, after 27.3 seconds.
   The ride goes on for 39 seconds more, and a fresh wave is refused until it ends.
2. **A detour can make a ride much slower than walking, and there's no getting off.** README.md names
   this gap. Wave at Kaskad for Kafe, which is a walk of 19 seconds. On boarding Wanga Nègès, after
   10.8 seconds, close the bridge from Kaskad to Sous. The ride takes 47 seconds in place of 13.5,
   with no refund, and calling it off doesn't shorten it.
3. **A double click on the close button of "You've arrived" also stops following a driver.** At 1280
   by 720, wave at Kaskad for Lekòl, follow Lanmou, and double-click the button on arriving. The
   driver's card moves up, and its own close button takes the second click. The right third of "Call
   it off" is over the same spot.
4. **A lit route is painted over a barrier,** so a closed road looks open. Pause, close the road from
   Sous to Jalouzi, and pick Sous with Wave. The gold line covers the hatching and runs across the
   planks. The ticket asked only that trucks show.
5. **Advice can send you straight back to the corner that you've just given up on.** Wave at Vaniy for
   Kasav, and take all advice at once. After 36 seconds in vain at Lalin, the advice is Lalin again,
   which means walking a street and back. The trip takes 193 seconds, and the walk would take 43.

### What's called proved

In a scratch copy with all of these slips at once, `stet prove` still proved all 210 claims. The
program has none of them, and README.md now says where each proof stops.

- Boarding gives a rider the first stop that would do, and not the best.
- The town gives no advice once it has begun to run.
- Taking advice sends the viewer to some other corner than the one advised.
- An advised wait runs out in about a second, or at once if the viewer is there already.
- A corner remembers each departure twice.
- The 260 paces that are too few to wave for become 26.
