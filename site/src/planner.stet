// The weeks to come, each of which a household can skip, or give its own number.
import icons { Icon }
import time { Date }
import ../../share/cartons { in_cartons }
import ../../src/households
import ../../src/overview { Overview, PlannedWeek }
import ./own_number_dialog { OwnNumberDialog }
import ./words { week_name }

pub view Planner(household: Overview) {
  var changing: Date? = none

  <div class="card stack wide plan">
    <hgroup>
      <h2>"Weeks to come"</h2>
      if household.may_change {
        <p>
          "Press a week to skip it. Press again to take that back. Its pencil sets a different number for just that week."
        </p>
      }
    </hgroup>
    <div class="planner">
      for week in household.planned {
        <div
          class="week"
          class.skipped={week.is_skipped}
          class.one-off={week.own_number is not none}
        >
          <button
            class="plain"
            aria-label="Skip {week_name(week.monday)}"
            aria-pressed={week.is_skipped}
            disabled={not household.may_change}
            on.click={
              await Server.households.set_skip(household.id, week.monday, not week.is_skipped)
            }
          >
            <WeekTile week={week}/>
          </button>
          <footer>
            if week.own_number is not none { <strong class="badge">"One-off"</strong> }
            if household.may_change {
              <button
                class="ghost icon"
                aria-label="Change cartons for {week_name(week.monday)}"
                on.click={@changing = week.monday}
              >
                <Icon name={icons.pencil}/>
              </button>
            }
          </footer>
        </div>
      }
    </div>
  </div>
  if @changing is some(monday) {
    <OwnNumberDialog household={household} monday={monday} on.close={@changing = none}/>
  }
}

view WeekTile(week: PlannedWeek) {
  <small>{week_name(week.monday)}</small>
  <span>
    if week.is_skipped {
      <Icon name={icons.egg_off}/>
      "Skipped"
    } else if week.asked == 0 {
      <Icon name={icons.pause}/>
      "Paused"
    } else {
      <Icon name={icons.egg}/>
      {in_cartons(week.asked)}
    }
  </span>
}
