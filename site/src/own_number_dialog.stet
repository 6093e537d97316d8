// Where one of the weeks to come is given its own number of cartons.
import calls { Edit }
import editing { Draft }
import time { Date }
import widgets/dialog
import ../../share/cartons { WeekChoice, in_cartons }
import ../../src/households
import ../../src/overview { Overview, PlannedWeek }
import ./layout { Field }
import ./words { week_name }

pub view OwnNumberDialog(household: Overview, monday: Date, on.close) {
  <dialog.Dialog aria-label={week_name(monday)} on.close={on.close()}>
    if household.planned.first_where(it => it.monday == monday) is some(week) {
      <OwnNumberForm
        household={household}
        week={week}
        key={(household.id, monday)}
        on.close={on.close()}
      />
    } else {
      <div class="stack">
        <h2>{week_name(monday)}</h2>
        <p role="alert">"That week has been confirmed or is over, so it can't be changed."</p>
        <button on.click={on.close()}>"Close"</button>
      </div>
    }
  </dialog.Dialog>
}

view OwnNumberForm(household: Overview, week: PlannedWeek, on.close) {
  live saved = WeekChoice { own_number: week.own_number, is_skipped: week.is_skipped }
  var draft = Draft.of(@saved)

  // What Remove deletes. A change from elsewhere doesn't show in a field that has been typed in.
  var last_shown = @saved
  var was_refused = false

  task follow_the_field {
    run while @draft.value() == @saved
    restart on @saved

    @last_shown = @saved
  }

  fn remove() {
    @was_refused = false
    change = Edit.of(@last_shown, WeekChoice { ..@last_shown, own_number: none })
    _ = await Server.households.set_own_number(household.id, week.monday, change) catch error {
      if error.code != "changed_elsewhere" { fail error }
      @was_refused = true
      return
    }

    await on.close()
  }

  <form
    edits={edit @draft}
    key={(household.id, week.monday)}
    on.submit={
      await Server.households.set_own_number(household.id, week.monday, form)
      await on.close()
    }
  >
    <hgroup>
      <h2>"Just for {week_name(week.monday)}"</h2>
      count = household.details.cartons
      <p>
        "The standing order stays {if count == 0 { "paused" } else { "at {in_cartons(count)}" }}."
      </p>
    </hgroup>
    if week.is_skipped {
      <p class="alert warning">"That week is skipped. Saving a number takes the skip back."</p>
    }
    <Field
      label="Cartons"
      type="number"
      inputmode="numeric"
      value={edit @draft.own_number}
      required
      autofocus
    />
    <footer>
      <button class="primary">"Save"</button>
      if week.own_number is not none {
        <button type="button" on.click={await remove()}>"Remove"</button>
      }
      <button type="button" class="ghost" on.click={on.close()}>"Cancel"</button>
    </footer>
    if @was_refused {
      <p class="form-error" role="alert">
        "This week was changed elsewhere, so nothing was removed. Cancel, and open it again."
      </p>
    }
  </form>
}
