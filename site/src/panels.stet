// The panels that are always over the picture.
import icons { Icon }
import ./session

pub view Signboard() {
  <header class="panel signboard">
    <h1>"Room for One More"</h1>
    if session.census is some(census) {
      <dl>
        <div><dt>"Day {census.day}"</dt><dd>{census.time}</dd></div>
        <div><dt>"Walking"</dt><dd>"{census.walking}"</dd></div>
        <div><dt>"Waiting"</dt><dd>"{census.waiting}"</dd></div>
        <div><dt>"Riding"</dt><dd>"{census.riding}"</dd></div>
        <div><dt>"Fares"</dt><dd>{census.fares.with_commas()}</dd></div>
      </dl>
    }
  </header>
}

pub view Toolbar() {
  <footer>
    <div class="panel toolbar">
      <button
        class="ghost icon"
        aria-label="Pause"
        data-tip="Pause"
        data-tip-keys="P"
        aria-pressed={session.is_paused}
        on.click={session.toggle_pause()}
      >
        <Icon name={icons.pause}/>
      </button>
      <button
        class="ghost icon"
        aria-label="Fast forward"
        data-tip="Fast forward"
        data-tip-keys="F"
        aria-pressed={session.is_fast}
        on.click={session.toggle_fast()}
      >
        <Icon name={icons.fast_forward}/>
      </button>
    </div>
  </footer>
}
