// The page that explains what's in the picture.
import widgets/dialog { Dialog }
import widgets/shortcuts
import ./commands

table Sight | title: Str          | meaning: Str {
  stops     | "Flowering corners" | "People walk to where they've been picked up before. The more pickups a corner has, the more it blooms."
  routes    | "Painted streets"   | "A truck with riders paints the street in its own color. A route that nobody rides fades away."
  waiting   | "Green figures"     | "A driver is waiting to fill those seats, until the red bar of patience runs out."
  racing    | "A yellow burst"    | "A driver has seen a rival coming, and is pulling out first."
  ornaments | "Crests and flags"  | "Drivers spend their fares on ornaments, and those coins go back to the sellers at the markets."
  knowledge | "Mist and rings"    | "A driver knows only the streets that they've traveled. The rings are where they expect riders."
}

pub view Guide(on.close) {
  <Dialog class="guide" aria-label="What you're seeing" on.close={on.close()}>
    <h2>"What you're seeing"</h2>
    <p>"These are tap-taps, like Haiti's. Nobody has planned a stop or a route for them."</p>
    <dl class="sights">
      for sight in Sight.all {
        <div><dt>{sight.title}</dt><dd>{sight.meaning}</dd></div>
      }
    </dl>
    <p>"Drag to look around, and scroll or pinch to zoom."</p>
    <shortcuts.Sheet class="wide-only" commands={commands.all}/>
    <button on.click={on.close()}>"Close"</button>
  </Dialog>
}
