// The buttons that choose how the moss is watered when the viewer isn't watering it.
import widgets/toasts
import ../rules/watering { Routine }
import ./session

const time_limit = "within a minute, or 12 seconds if Hurry is on"

table label(routine: Routine) -> Str {
  :changeable => "Changeable"
  :teasing    => "Teasing"
  :faithful   => "Faithful"
  :mine       => "Mine"
  :drought    => "None"
}

table note(routine: Routine) -> Str {
  :changeable => "Mists that pass in the sun and last in the shade, and now and then a rain."
  :teasing    => "Spritz after spritz that isn't worth waking for, and at last a rain."
  :faithful   => "Short rains that most bears do well to wake for."
  :mine       => "Your own watering, over and over."
  :drought    => "No water but what you give. Sleepers can wait forever."
}

live chosen = session.state.watering.routine
live own_seconds = session.state.watering.own.map(own => own.seconds())

fn choose(routine: Routine) {
  match session.choose_habit(routine) {
    :as_asked => {}
    :refused => toasts.show("Water the moss by hand first. Then choose Mine {time_limit}.")
    :earlier_habit => toasts.show(
      "That watering was too long ago, so Mine repeats your earlier habit. Choose Mine {time_limit}."
    )
  }
}

pub view Habits() {
  <section>
    <h2>"Habit of watering"</h2>
    <div class="habits" role="group" aria-label="Habit of watering">
      for routine in Routine.all {
        <button aria-pressed={@chosen == routine} on.click={choose(routine)}>
          {label(routine)}
        </button>
      }
    </div>
    <p class="habit-note">
      {note(@chosen)}
      if @chosen == :mine and @own_seconds is some(seconds) {
        " It comes round every {seconds.with_noun("second", "seconds")}."
        " Choosing Mine after new watering replaces this habit."
      }
    </p>
  </section>
}
