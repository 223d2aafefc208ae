// The page: the moss and its tools, with a notebook beside them.
import widgets/toasts
import ./page/controls { Toolbar }
import ./page/figures
import ./page/habits { Habits }
import ./page/notebook { Crevices, Numbers }
import ./page/portrait { Portrait }
import ./page/pressing
import ./page/session { Opening, UsualOpening }
import ./page/stage { Stage }

with Opening = UsualOpening {}

live elapsed = figures.clock(session.state.moss.ticks)

view Page() {
  <main class="dark" on.keydown={controls.hear(event)} on.contextmenu={pressing.end_all()}>
    <div class="bench">
      <div class="stage"><Stage/></div>
      <Toolbar/>
      <Portrait/>
    </div>
    <aside>
      <header>
        <h1>"Waking the Moss"</h1>
        <p>
          "Thousands of dried water bears are asleep here. Each must judge whether a splash will last."
        </p>
      </header>
      <Habits/>
      <Numbers/>
      <Crevices/>
      <footer>
        <span>"{@elapsed} under the glass"</span>
        <button class="ghost small" on.click={session.start_again()}>"New cushion"</button>
      </footer>
    </aside>
    <toasts.ToastList/>
  </main>
}
