// One household's screen, as it sees it and as a keeper does.
import router
import ../../src/account
import ../../src/overview { Overview }
import ./layout { Shell }
import ./order_forms { JoinForm, StandingOrder }
import ./planner { Planner }

view OwnHouseholdScreen() at "/" in Shell {
  live own = await Server.overview.mine()
  live is_keeper = await Server.account.is_staff()

  task go_to_the_week {
    run while @is_keeper and @own is none

    router.replace("/week")
  }

  if @own is some(household) {
    <Household household={household}/>
  } else if not @is_keeper {
    <JoinForm/>
  }
}

view HouseholdScreen(id: Text) at "/households/{id}" in Shell {
  live household = await Server.overview.of(id)

  <title>{@household.details.name}</title>
  <Household household={@household}/>
}

view Household(household: Overview) {
  <h1>{household.details.name}</h1>
  match household.status {
    :waiting => <p class="alert">"Waiting for the keeper to let this household in."</p>
    :off_round => <p class="alert warning">
      "This household is off the round, so it gets no eggs. The keeper can let it in."
    </p>
    :on_round => {}
  }
  <div class="columns">
    <Planner household={household}/>
    <StandingOrder household={household}/>
  </div>
}
