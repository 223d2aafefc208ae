// A card about the bear that the magnifier is following.
import icons { Icon }
import ../rules/life { Life }
import ./figures { seconds }
import ./session

live followed = session.state.followed

// The card keeps to the half of the picture that its bear isn't in.
live is_low = session.state.lens.at.y < 0

pub view Portrait() {
  if @followed is some(one) {
    <section class="portrait" class.low={@is_low} aria-label="The bear that you're following">
      <header>
        <h2>"Bear {one.id + 1}"</h2>
        <button
          class="ghost icon small"
          aria-label="Stop following"
          on.click={session.toggle_following()}
        >
          <Icon name={icons.x}/>
        </button>
      </header>
      <p class="doing">{doing(one.life)}</p>
      <dl>
        <div><dt>"Delay"</dt><dd>"{seconds(one.life.delay)} s"</dd></div>
        <div><dt>"Generation"</dt><dd>{one.generation + 1}</dd></div>
        <div><dt>"Eggs laid"</dt><dd>{one.eggs_laid}</dd></div>
        <div><dt>"Energy"</dt><dd>"{one.life.energy} of {life.full}"</dd></div>
      </dl>
      <div class="units" aria-hidden="true">
        for unit in 0..life.full key unit { <i class.held={unit < one.life.energy}></i> }
      </div>
      <p class="waking">{account(one.life)}</p>
    </section>
  }
}

fn account(state: Life) -> Text {
  if not state.has_woken() { return "No waking yet." }
  (which, waking) = (if state.is_out() { "This" } else { "Last" }, state.waking)
  "{which} waking: ate {waking.eaten}, paid {waking.paid}, gained {figures.signed(waking.gain())}."
}

fn doing(state: Life) -> Text {
  match state.stage {
    :dormant if state.ticks > 0 => "Wet for {seconds(state.ticks)} s, and waiting."
    :dormant if state.is_egg() => "An egg, waiting for water."
    :dormant => "Curled up and dry."
    :waking => "Waking, which cost {life.waking_cost} units."
    :active if not state.can_afford_to_curl() => "Too weak to curl. It must eat!"
    :active => "Crawling after algae."
    :curling => "Curling, which cost {life.curling_cost} units."
    :dried => "Dried out, too weak to curl."
    :spent => "Died of old age."
  }
}
