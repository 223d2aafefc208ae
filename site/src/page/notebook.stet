// What the watering has done to the colony: its numbers, its delays and each crevice's history.
import icons { Icon }
import ../rules/census { Tally }
import ../rules/earnings { longest_middling, longest_quick }
import ../rules/land { Crevice }
import ./inks { typical_delay }
import ./session
import ./sheet { Sheet }

live count = session.state.count
live history = session.state.history.counts
live ticks_per_column = session.state.history.interval

pub view Numbers() {
  <section>
    <h2>"The colony"</h2>
    <dl class="numbers">
      <div><dt>"Asleep"</dt><dd>{@count.whole.asleep.with_commas()}</dd></div>
      <div><dt>"Awake"</dt><dd>{@count.whole.awake.with_commas()}</dd></div>
      <div><dt>"Eggs laid"</dt><dd>{@count.eggs_laid.with_commas()}</dd></div>
      <div><dt>"Dried out"</dt><dd>{@count.dried_out.with_commas()}</dd></div>
    </dl>
    if @count.whole.living() == 0 {
      <p role="status">"The last bear is gone."</p>
    } else {
      <Delays tally={@count.whole}/>
    }
  </section>
}

// How many bears have each delay. It's also the key to their colors.
view Delays(tally: Tally) {
  tallest = F64(max(tally.bands.max() else 0, 1))

  <svg
    class="delays"
    viewBox="0 0 100 20"
    preserveAspectRatio="none"
    role="img"
    aria-label="Bears by their delay"
  >
    for band, bears in tally.bands key band {
      <Bar
        x={F64(band * 10) + 0.4}
        width={9.2}
        share={F64(bears) / tallest}
        delay={F64(band) + 0.5}
      />
    }
  </svg>
  <p class="scale"><span>"Quick risers, 0.5 s"</span><span>"Patient sleepers, 10 s"</span></p>
}

pub view Crevices() {
  <section>
    <h2>"Who inherits each crevice"</h2>
    <p class="scale"><span>"From the start until now"</span><span>"Mean delay"</span></p>
    for crevice in Crevice.all {
      <button
        id="row-{crevice.name}"
        class="plain crevice"
        aria-expanded={session.open_sheet == crevice}
        on.click={sheet.open(crevice)}
      >
        <span>{crevice.label}</span>
        if session.state.moss.is_sheltered(crevice) {
          <i class="sheltered" role="img" aria-label="Sheltered"><Icon name={icons.umbrella}/></i>
        }
        <History crevice={crevice}/>
        <b>
          if @count.of(crevice).mean_delay() is some(delay) {
            "{delay.to_fixed(1)} s"
          } else {
            "empty"
          }
        </b>
      </button>
    }
  </section>
  if session.open_sheet is some(crevice) { <Sheet key={crevice} crevice={crevice}/> }
}

// Each column is one census: its quick risers, over the middling, over its patient sleepers. Each
// line marks a change in its watering.
view History(crevice: Crevice) {
  live changes = session.state.logbook(crevice).changes
  width = 100.0 / F64(max(@history.size, 12))

  <svg class="history" viewBox="0 0 100 20" preserveAspectRatio="none" aria-hidden="true">
    for at, past in @history key at {
      tally = past.of(crevice)
      if tally.living() == 0 { continue }
      x = F64(at) * width
      <Bar x={x} width={width} share={1.0} delay={typical_delay(:quick)}/>
      <Bar
        x={x}
        width={width}
        share={tally.share_waiting_over(longest_quick)}
        delay={typical_delay(:middling)}
      />
      <Bar
        x={x}
        width={width}
        share={tally.share_waiting_over(longest_middling)}
        delay={typical_delay(:patient)}
      />
    }
    for tick in @changes {
      x = F64(tick) / F64(@ticks_per_column) * width
      <line x1={x} x2={x} y1="-2" y2="22"/>
    }
  </svg>
}

// A bar that rises through a share of a chart that's 20 high, in the color of a delay.
view Bar(x: F64, width: F64, share: F64, delay: F64) {
  color = inks.for_delay(delay)

  <rect
    x={x}
    y={20.0 - share * 20.0}
    width={width}
    height={share * 20.0}
    fill="rgb({color.r} {color.g} {color.b})"
  />
}
