// The page: the moss and its tools, with a notebook beside them.
import widgets/toasts
import ./page/controls { Toolbar }
import ./page/figures
import ./page/habits { Habits }
import ./page/notebook { Crevices, Numbers }
import ./page/portrait { Portrait }
import ./page/session { Opening, UsualOpening }
import ./page/stage { Stage }

with Opening = UsualOpening {}

live elapsed = figures.clock(session.state.moss.ticks)

// A button or a key that's let go in another tab, another window or a menu is never reported.
fn end_presses() {
  stage.forget_pointers()
  controls.let_go_of_key()
}

task end_presses_on_leaving {
  loop {
    await Window.wait_for(["visibilitychange", "blur"])
    end_presses()
  }
}

view Page() {
  <main class="dark" on.keydown={controls.hear(event)} on.contextmenu={end_presses()}>
    <div class="bench">
      <div class="stage"><Stage/></div>
      <Toolbar/>
      <Portrait/>
    </div>
    <aside>
      <header>
        <h1>"Waking the Moss"</h1>
        <p>
          "Thousands of dried water bears are asleep here. Each must judge whether a splash will last."
        </p>
      </header>
      <Habits/>
      <Numbers/>
      <Crevices/>
      <footer>
        <span>"{@elapsed} under the glass"</span>
        <button class="ghost small" on.click={session.start_again()}>"New cushion"</button>
      </footer>
    </aside>
    <toasts.ToastList/>
  </main>
}
