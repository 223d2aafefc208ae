// The choice of how the moss is watered when the viewer isn't watering it.
import widgets/toasts
import ./session { Routine }

const time_limit = "within a minute, or 12 seconds if Hurry is on"

fn choose(routine: Routine) {
  is_too_late = routine == :mine and session.state.has_forgotten_watering()
  if not session.choose_routine(routine) {
    toasts.show("Water the moss by hand first. Then choose Mine {time_limit}.")
  } else if is_too_late {
    toasts.show(
      "That watering was too long ago, so Mine repeats your earlier habit. Choose Mine {time_limit}."
    )
  }
}

pub view Habits() {
  <section>
    <h2>"Habit of watering"</h2>
    <div class="habits" role="group" aria-label="Habit of watering">
      for routine in Routine.all {
        <button aria-pressed={session.routine == routine} on.click={choose(routine)}>
          {routine.label}
        </button>
      }
    </div>
    <p class="habit-note">
      {session.routine.note}
      if session.routine == :mine and session.own_habit is some(own) {
        " It comes round every {own.seconds().with_noun("second", "seconds")}."
        " Choosing Mine after new watering replaces this habit."
      }
    </p>
  </section>
}
