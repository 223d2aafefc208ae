// The part of a sheet that shelters its crevice and sets the timers.
import ../rules/land { Crevice }
import ../rules/life { ticks_per_second }
import ../rules/shelter { Settings, Shelter }
import ./session

pub view Timers(crevice: Crevice) {
  live timers = session.state.moss.shelter_of(crevice)
  live settings = @timers.settings

  fn set(changed: Settings) { session.adjust(crevice, changed) }

  <label class="switch">
    <input
      type="checkbox"
      role="switch"
      checked={@settings.is_on}
      on.change={set(Settings { ..@settings, is_on: checked })}
    />
    "Shelter"
  </label>
  <div class="timers">
    <label>
      "Spritz every"
      <select
        value={@settings.spritz_every}
        on.change={set(Settings { ..@settings, spritz_every: value })}
      >
        <option value="">"Off"</option>
        <Seconds from={shelter.shortest_spritz_wait} to={shelter.longest_spritz_wait}/>
      </select>
    </label>
    <label>
      "Soak every"
      <select
        value={@settings.soak_every}
        on.change={set(Settings { ..@settings, soak_every: value })}
      >
        <option value="">"Off"</option>
        <Seconds from={shelter.shortest_soak_wait} to={shelter.longest_soak_wait}/>
      </select>
    </label>
    <label>
      "Lasting"
      <select
        value={@settings.soak_length}
        disabled={@settings.soak_every is none}
        on.change={set(Settings { ..@settings, soak_length: value })}
      >
        <Seconds from={1} to={shelter.longest_soak}/>
      </select>
    </label>
  </div>
  <p role="timer">{countdown(@timers)}</p>
}

// Each begins with its number, so that typing that picks it.
view Seconds(from: Int, to: Int) {
  for seconds in from..=to key seconds { <option value="{seconds}">"{seconds} s"</option> }
}

fn countdown(timers: Shelter) -> Text {
  if not timers.settings.is_on { return "The timers only run under the shelter." }
  var parts = List<Text>()
  if timers.settings.spritz_every is some(wait) {
    parts.push("Spritz in {rounded_up(timers.time_until(wait))} s.")
  }

  if timers.soak_left() > 0 {
    parts.push("Soaking for {rounded_up(timers.soak_left())} s more.")
  } else if timers.settings.soak_every is some(wait) {
    parts.push("Soak in {rounded_up(timers.time_until(wait))} s.")
  }

  if parts.is_empty() { "Both timers are off." } else { parts.join(" ") }
}

fn rounded_up(ticks: Int) -> Int { ticks.ceil_div(ticks_per_second) }
