// The page: the moss and its tools, with a notebook beside them.
import widgets/toasts
import ./page/controls { Toolbar }
import ./page/habits { Habits }
import ./page/notebook { Crevices, Numbers }
import ./page/portrait { Portrait }
import ./page/session { Opening, UsualOpening }
import ./page/stage { Stage }
import ./rules/life

with Opening = UsualOpening {}

live seconds = session.state.moss.ticks / life.ticks_per_second

fn clock_text(seconds: Int) -> Text { "{seconds / 60}:{(seconds % 60).zero_pad(2)}" }

view Page() {
  <main class="dark" on.keydown={controls.hear(event)}>
    <div class="bench">
      <div class="stage"><Stage/></div>
      <Toolbar/>
      <Portrait/>
    </div>
    <aside>
      <header>
        <h1>"Waking the Moss"</h1>
        <p>
          "Thousands of dried water bears are asleep here. Each must judge whether a splash will last."
        </p>
      </header>
      <Habits/>
      <Numbers/>
      <Crevices/>
      <footer>
        <span>"{clock_text(@seconds)} under the glass"</span>
        <button class="ghost small" on.click={session.start_again()}>"New cushion"</button>
      </footer>
    </aside>
    <toasts.ToastList/>
  </main>
}
