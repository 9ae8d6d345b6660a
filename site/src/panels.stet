// The panels that are always over the picture.
import icons { Icon }
import ./city { name_of }
import ./report { Pick, Trip }
import ./session
import ./tools { Tool }

pub view Names() {
  <svg class="leaders" aria-hidden="true">
    for label in session.names {
      if label.is_moved {
        <line
          x1={F64(label.foot.x)}
          y1={F64(label.foot.y)}
          x2={F64(label.at.x)}
          y2={F64(label.at.y)}
        />
        <circle cx={F64(label.foot.x)} cy={F64(label.foot.y)} r="3"/>
      }
    }
  </svg>
  <ul class="names" aria-label="Names on the map">
    for label in session.names {
      <li
        class.moved={label.is_moved}
        class.on-card={label.is_on_card}
        style.left="{F64(label.at.x).round()}px"
        style.top="{F64(label.at.y).round()}px"
      >
        {name_of(label.corner)}
      </li>
    }
  </ul>
}

pub view Signboard() {
  <header class="panel signboard">
    <h1>"Room for One More"</h1>
    <p>"No timetable. Riders and drivers find each other."</p>
    if session.census is some(census) {
      <dl>
        <div><dt>"Day {census.day}"</dt><dd>{census.time}</dd></div>
        <div><dt>"Walking"</dt><dd>"{census.walking}"</dd></div>
        <div><dt>"Waiting"</dt><dd>"{census.waiting}"</dd></div>
        <div><dt>"Riding"</dt><dd>"{census.riding}"</dd></div>
        <div><dt>"Fares"</dt><dd>{census.fares.with_commas()}</dd></div>
      </dl>
    }
  </header>
}

table icon_of(tool: Tool) -> icons.Drawing {
  :wave    => icons.hand
  :market  => icons.store
  :barrier => icons.construction
  :follow  => icons.eye
}

pub view Toolbar() {
  <footer>
    <p class="prompt">{session.prompt}</p>
    <div class="panel toolbar">
      for tool in Tool.all {
        <button
          class="ghost tool"
          aria-pressed={session.tool == tool}
          on.click={session.take_up(tool)}
        >
          <Icon name={icon_of(tool)}/>
          <span>{tool.label}</span>
        </button>
      }
      <hr/>
      <IconButton
        label="Pause"
        keys="P"
        icon={icons.pause}
        aria-pressed={session.is_paused}
        on.click={session.toggle_pause()}
      />
      <IconButton
        label="Fast forward"
        keys="F"
        icon={icons.fast_forward}
        aria-pressed={session.is_fast}
        on.click={session.toggle_fast()}
      />
      <IconButton label="Drivers" keys="D" icon={icons.bus} on.click={session.open(:drivers)}/>
      <IconButton label="Guide" keys="?" icon={icons.info} on.click={session.open(:guide)}/>
    </div>
  </footer>
}

view IconButton(label: Str, keys: Str, icon: icons.Drawing, ...button) {
  <button class="ghost icon" aria-label={label} data-tip={label} data-tip-keys={keys} ...>
    <Icon name={icon}/>
  </button>
}

pub view CornerCard(pick: Pick) {
  waving = if pick.waving == 0 { "Nobody" } else { pick.waving.with_noun("person", "people") }

  <section class="panel corner" aria-label="The corner that you've picked">
    <h2><span>{name_of(pick.corner)}</span><small>"{waving} waving"</small></h2>
    if pick.ends.is_empty() {
      <p>"No truck has left here lately."</p>
    } else {
      <p>"Lately, trucks left for"</p>
      <ol>
        for (end, count) in pick.ends key end {
          <li>"{name_of(end)} " <b>"{count}"</b></li>
        }
      </ol>
    }
  </section>
}

pub view TripCard(trip: Trip) {
  <section class="panel trip" aria-label="Your trip">
    <h2>
      "Your trip"
      <small>{trip.coins.with_noun("coin", "coins")}</small>
      if trip.has_arrived {
        <button
          class="ghost icon small"
          aria-label="Close your trip"
          data-goes-away=""
          on.click={session.close_trip()}
        >
          <Icon name={icons.x}/>
        </button>
      } else if not trip.is_called_off {
        <button class="call-off" data-goes-away="" on.click={session.call_off()}>
          "Call it off"
        </button>
      }
    </h2>
    <p role="status">{trip.news}</p>
    if trip.advice is some(advice) {
      <div class="advice">
        <span>{advice}</span>
        if trip.can_take_advice {
          <button data-goes-away="" on.click={session.take_advice()}>"Take advice"</button>
        }
      </div>
    }
  </section>
}
