// One household's screen, as it sees it and as a keeper does.
import router
import ../../src/account
import ../../share/dealing { Place }
import ../../src/overview { Overview }
import ./household_money { HouseholdMoney }
import ./layout { Shell }
import ./order_forms { JoinForm, StandingOrder }
import ./past_shares { PastShares }
import ./planner { Planner }
import ./share_cards { PlaceCard, ShareCard }

view OwnHouseholdScreen() at "/" in Shell {
  live own = await Server.overview.mine()
  live place = await Server.overview.my_place()
  live is_keeper = await Server.account.is_staff()

  task go_to_the_week {
    run while @is_keeper and @own is none

    router.replace("/week")
  }

  if @own is some(household) {
    <Household household={household} place={@place} is_keeper={@is_keeper}/>
  } else if not @is_keeper {
    <JoinForm/>
  }
}

// This is how a keeper joins, since their first screen is the week's deal.
view JoinScreen() at "/join" in Shell {
  live has_household = await Server.overview.has_own()

  task go_to_the_household {
    run while @has_household

    router.replace("/")
  }

  <title>"Join the round"</title>
  <JoinForm/>
}

view HouseholdScreen(id: Text) at "/households/{id}" in Shell {
  live household = await Server.overview.of(id)
  live place = await Server.overview.place_of(id)

  <title>{@household.details.name}</title>
  <Household household={@household} place={@place} is_keeper={true}/>
}

view Household(household: Overview, place: Place?, is_keeper: Bool) {
  <h1>{household.details.name}</h1>
  match household.status {
    :waiting => <p class="alert">"Waiting for the keeper to let this household in."</p>
    :off_round => <p class="alert warning">
      "This household is off the round, so it gets no eggs. The keeper can let it in."
    </p>
    :on_round => {}
  }

  // A household that has just been taken off may still have this week's share to collect.
  if household.status == :on_round
      or household.past.any(it => it.monday == household.settled_week) {
    <div class="columns">
      <ShareCard household={household}/>
      if place is some(in_line) { <PlaceCard household={household} place={in_line}/> }
    </div>
  }
  <div class="columns">
    <Planner household={household}/>
    <StandingOrder household={household}/>
  </div>
  <HouseholdMoney id={household.id} statement={household.statement} is_keeper={is_keeper}/>
  if not household.past.is_empty() { <PastShares shares={household.past}/> }
}
