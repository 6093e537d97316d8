// What a household wants to know first: its share this week, and its place in line.
import icons { Icon }
import ../../share/cartons { in_cartons }
import ../../share/dealing { Place }
import ../../src/overview { Overview, PastShare }
import ./line_list { CartonRow }
import ./words { ordinal, week_name, weeks_without_eggs, who_goes_first }

pub view ShareCard(household: Overview) {
  <div class="card stack hero share">
    if household.settled_week is some(monday) {
      <div class="row">
        <h2>"This week, {week_name(monday)}"</h2><span class="badge success end">"Confirmed"</span>
      </div>
      if household.past.first_where(it => it.monday == monday) is some(share) {
        <ConfirmedShare share={share} pickup={household.pickup}/>
      } else {
        <p class="headline">"None this week"</p>
        <p>"This week was dealt before you were on the round."</p>
      }
    } else if household.planned.first() is some(week) {
      <div class="row">
        <h2>"This week, {week_name(week.monday)}"</h2><span class="badge end">"Not dealt yet"</span>
      </div>
      <OpenShare asked={week.asked}/>
    }
  </div>
}

view ConfirmedShare(share: PastShare, pickup: Str) {
  if share.asked == 0 {
    <Skipped/>
  } else {
    <p class="headline">"{share.got} of {in_cartons(share.asked)}"</p>
    <CartonRow asked={share.asked} got={share.got}/>
    <p>
      if share.short == 0 {
        "That's the whole order."
      } else {
        "The hens laid too few. The {in_cartons(share.short)} missed will count toward your place in line."
      }
    </p>
  }
  if share.got > 0 and not pickup.is_blank() {
    <p class="pickup"><Icon name={icons.map_pin}/>{pickup}</p>
  }
}

view OpenShare(asked: Int) {
  if asked == 0 {
    <Skipped/>
  } else {
    <p class="headline">"{in_cartons(asked)} ordered"</p>
    <CartonRow asked={asked} got={none}/>
    <p>"Your share will show here once the keeper has counted the eggs."</p>
  }
}

view Skipped() {
  <p class="headline">"Skipped"</p>
  <p>"A skipped week never counts as going short."</p>
}

pub view PlaceCard(household: Overview, place: Place) {
  live missed = household.past.sum(share => share.short)

  <div class="card stack hero standing">
    <h2>
      if household.settled_week is none {
        "Place in line this week"
      } else {
        "Place in line next week"
      }
    </h2>
    <p class="headline">"{ordinal(place.number)} of {place.out_of}"</p>
    <div class="queue" aria-hidden="true">
      <Icon name={icons.bird}/>
      for number in 1..=place.out_of {
        <span class="place" class.own={number == place.number}>
          if number == place.number { "{number}" }
        </span>
      }
    </div>
    <p>
      <strong>
        if @missed == 0 {
          "No cartons missed so far."
        } else {
          "{in_cartons(@missed)} missed so far."
        }
        if weeks_without_eggs(household.empty_weeks) is some(wait) { " {wait}." }
      </strong>
      " {who_goes_first} Each gets one carton in turn. A tie goes to whoever signed up first."
    </p>
  </div>
}
