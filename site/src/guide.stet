// The page that explains what's in the picture.
import widgets/shortcuts
import ./commands
import ./presses { Dialog }

table Sight | title: Str          | meaning: Str {
  stops     | "Flowering corners" | "People walk to where they've been picked up before. The more pickups a corner has, the more it blooms."
  routes    | "Painted streets"   | "A truck with riders paints the street in its own color. A route that nobody rides fades away."
  waiting   | "Green figures"     | "A driver is waiting to fill those seats, until the red bar of patience runs out."
  racing    | "A yellow burst"    | "A driver has seen a rival coming, and is pulling out first."
  queues    | "A line of trucks"  | "Trucks that stand at one corner queue along the road. Riders can board any of them."
  names     | "Names"             | "Markets and flowering corners are named on the map. So, in yellow, is any corner on an open card."
  ornaments | "Crests and flags"  | "Drivers spend their fares on ornaments, and those coins go back to the sellers at the markets."
  knowledge | "Mist and rings"    | "A driver knows only the streets that they've traveled. The rings are where they expect riders."
}

table Step | title: Str        | meaning: Str {
  ask      | "Ask at a corner" | "Corners remember each truck that has left in the last two minutes. Pick one with Wave, and its card says who's waving and where those trucks were bound. Their routes light up in gold."
  advice   | "Read the advice" | "While you're on foot, your trip's card names the corner whose trucks would have saved you the most walking, and a green signpost marks it. It counts only fares that you can pay and roads that are open, and never sends you back once you've been set down."
  wait     | "Take it"         | "It's free. You walk there without waving, and then wave for up to 36 seconds. There's no new advice until you've ridden or given up, and no promise of a truck."
}

pub view Guide(on.close) {
  <Dialog class="guide" aria-label="What you're seeing" on.close={on.close()}>
    // The focus begins here, since on the Close button it would scroll the guide to its end.
    <h2 tabindex="-1" autofocus>"What you're seeing"</h2>
    <p>"These are tap-taps, like Haiti's. Nobody has planned a stop or a route for them."</p>
    <dl class="sights">
      for sight in Sight.all {
        <div><dt>{sight.title}</dt><dd>{sight.meaning}</dd></div>
      }
    </dl>
    <h3>"Where to wait"</h3>
    <dl class="steps">
      for step in Step.all {
        <div><dt>{step.title}</dt><dd>{step.meaning}</dd></div>
      }
    </dl>
    <h3>"Calling it off"</h3>
    <p>
      "“Call it off” on your trip's card ends the trip, and takes you off the streets. It's free, and "
      "you keep your coins, but no market pays you until you wave again. If you're aboard, you ride "
      "on, and leave when you get off. Closing the card once you've arrived also takes you away."
    </p>
    <p>"Drag to look around, and scroll or pinch to zoom."</p>
    <shortcuts.Sheet class="wide-only" commands={commands.all}/>
    <button on.click={on.close()}>"Close"</button>
  </Dialog>
}
