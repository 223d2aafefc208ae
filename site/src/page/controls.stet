// The toolbar, its keys, and the help that explains them.
import icons { Icon }
import widgets/dialog
import widgets/shortcuts { Command }
import ../hand { Tool }
import ../rules/life
import ./pressing
import ./session

type Action = choose(Tool) | blot | follow | pause | hurry | help
type Shortcut = perform(Action) | use_tool

const commands: List<Command<Shortcut>> = [
  Command { id: :perform(:choose(:drip)), label: "Take the dropper", keys: "d" },
  Command { id: :perform(:choose(:mist)), label: "Take the mister", keys: "m" },
  Command { id: :perform(:choose(:look)), label: "Take the magnifier", keys: "l" },
  Command { id: :use_tool, label: "Use the tool under the magnifier", keys: "u" },
  Command { id: :perform(:blot), label: "Blot the crevice whose sheet is open", keys: "b" },
  Command { id: :perform(:follow), label: "Follow the nearest bear", keys: "f" },
  Command { id: :perform(:pause), label: "Pause", keys: "p" },
  Command { id: :perform(:hurry), label: "Hurry", keys: "h" },
  Command { id: :perform(:help), label: "Help", keys: "?" },
]

var listener = shortcuts.Listener()
var shows_help = false
live is_following = session.state.followed is not none

pub fn hear(event: KeyEvent) {
  // The page's only fields are the timers' lists of numbers, which have no need of these keys.
  chosen = @listener.press(KeyEvent { ..event, in_text_field: false }, commands) else return

  // A held U goes on pouring, but no key may flip a switch back and forth.
  match chosen {
    :use_tool => pressing.key_down(event)
    :perform(once) => if not event.repeat { perform(once) }
  }
}

fn perform(chosen: Action) {
  match chosen {
    :choose(tool) => session.choose_tool(tool)
    :blot => session.blot()
    :follow => session.toggle_following()
    :pause => session.toggle_pace(:paused)
    :hurry => session.toggle_pace(:fast)
    :help => @shows_help = true
  }
}

table hint(tool: Tool) -> Str {
  :drip => "Touch for one drop, which soon passes in the sun. Hold to make a pool."
  :mist => "Sweep over the moss to mist it. It won't last long in the sun."
  :look => "Drag the glass, scroll or pinch to zoom, and touch a bear to follow it."
}

pub view Toolbar() {
  <div class="toolbar">
    <div role="group" aria-label="Tools">
      <ToolButton tool={:drip}><Icon name={icons.pipette}/>"Drip"</ToolButton>
      <ToolButton tool={:mist}><Icon name={icons.spray_can}/>"Mist"</ToolButton>
      <ToolButton tool={:look}><Icon name={icons.search}/>"Look"</ToolButton>
    </div>
    <div role="group" aria-label="Watching">
      <button aria-pressed={@is_following} on.click={perform(:follow)}>
        <Icon name={icons.footprints}/>"Follow"
      </button>
      <button aria-pressed={session.pace == :paused} on.click={perform(:pause)}>
        <Icon name={icons.pause}/>"Pause"
      </button>
      <button aria-pressed={session.pace == :fast} on.click={perform(:hurry)}>
        <Icon name={icons.fast_forward}/>"Hurry"
      </button>
      <button on.click={perform(:help)}><Icon name={icons.info}/>"Help"</button>
    </div>
  </div>
  <p class="hint">{hint(session.tool)}</p>
  if @shows_help { <Help/> }
}

view ToolButton(tool: Tool, children: view()) {
  <button aria-pressed={session.tool == tool} on.click={perform(:choose(tool))}>children()</button>
}

view Help() {
  <dialog.Dialog class="help" aria-label="How the moss works" on.close={@shows_help = false}>
    // Without the focus here, a window that's too short for it all would open at the Close button.
    <h2 tabindex="-1" autofocus>"How the moss works"</h2>
    <p>
      "Each water bear inherits a delay, and wakes only once it has been wet for that long without a break. "
      "Under the glass, a ring closes around it as it waits."
    </p>
    <p>
      "Sleep is free, but waking costs {life.waking_cost} units of energy and curling up costs {life.curling_cost}. "
      "Each golden bead of algae earns one. "
      "A bear that wakes for too many passing splashes grows too weak to curl, and dries out."
    </p>
    <p>
      "One drop from the dropper soon passes in the sun. Hold the dropper to make a pool that lasts."
    </p>
    <p>
      "A bear that saves {life.full} units lays an egg and gives it {life.endowment}. "
      "So the way that you water decides who inherits each crevice. "
      "Each bear counts with its nearest crevice, so the notebook's six rows cover the whole colony."
    </p>
    <p>
      "Choose a crevice's row to open its sheet, which outlines its ground and says what waking earns there. "
      "A waking's gain is the algae eaten, less what was paid to wake and curl. "
      "Shelter keeps the habit's water off that ground, and waters it by two timers: a light Spritz and a longer Soak. "
      "The counts start afresh, with a mark on the chart, whenever a crevice's watering changes."
    </p>
    <p>
      "A sheet's Blot button, or the key B, takes the water off all of its ground, sheltered or not. "
      "That ends the wet spell, and any soak, so you can make a sleeper miss its delay by a whisker."
    </p>
    <p>
      "Try this. Under Changeable, patient sleepers inherit Sunny Nick. "
      "Shelter it, leave its timers as they start, and choose New cushion and Hurry. "
      "Watch which line of its sheet gains, and who has the crevice at 5:00."
    </p>
    <shortcuts.Sheet commands={commands}/>
    <p class="muted">
      "While the moss has the focus, the arrows move the magnifier, and + and - zoom. "
      "Escape closes a sheet that has the focus."
    </p>
    <button class="primary" on.click={@shows_help = false}>"Close"</button>
  </dialog.Dialog>
}
