// The page: the moss and its tools, with a notebook beside them.
import widgets/toasts
import ./page/controls { Toolbar }
import ./page/habits { Habits }
import ./page/stage { Stage }

view Page() {
  <main class="dark" on.keydown={controls.hear(event)}>
    <div class="bench">
      <div class="stage"><Stage/></div>
      <Toolbar/>
    </div>
    <aside>
      <header>
        <h1>"Waking the Moss"</h1>
        <p>
          "Thousands of dried water bears are asleep here. Each must judge whether a splash will last."
        </p>
      </header>
      <Habits/>
    </aside>
    <toasts.ToastList/>
  </main>
}
