// The parts that show a week: its line, each share and its totals.
import ../../share/dealing { Request, Totals }
import ../../share/money { in_money }
import ./layout { HouseholdLink }
import ./words { weeks_without_eggs }

pub view LineRow(place: Int, request: Request, children: view()) {
  <li class.skipping={request.asked == 0}>
    <span class="place">"{place}"</span>
    <div>
      <HouseholdLink id={request.id} number={request.number} name={request.name}/>
      <small>
        if request.missed == 0 { "None missed before" } else { "{request.missed} missed before" }
        if weeks_without_eggs(request.empty_weeks) is some(wait) { " · " <strong>{wait}</strong> }
      </small>
    </div>
    children()
  </li>
}

// `got` is none until there's a number of cartons to deal.
pub view Portion(asked: Int, got: Int?) {
  <span class="portion">
    <CartonRow asked={asked} got={got}/>
    <strong class.danger={(got else asked) < asked}>
      if asked == 0 {
        "Skipped"
      } else if got is some(count) {
        "{count} of {asked}"
      } else {
        "Wants {asked}"
      }
    </strong>
  </span>
}

// The words beside this say the same, so screen readers skip it.
pub view CartonRow(asked: Int, got: Int?) {
  <span class="cartons" aria-hidden="true">
    for index in 0..asked {
      <svg
        viewBox="0 0 36 26"
        class="carton"
        class.dealt={index < (got else 0)}
        class.missing={index >= (got else asked)}
      >
        <path class="eggs" d="M3 14C3 0 13 0 13 14C13 0 23 0 23 14C23 0 33 0 33 14"/>
        <path class="tray" d="M1.5 14h33l-3 10h-6l-2-3-2 3h-7l-2-3-2 3h-6z"/>
      </svg>
    }
  </span>
}

pub view WeekFigures(totals: Totals, sign: Str) {
  <dl class="figures" aria-live="polite">
    <div><dt>"Ordered"</dt><dd>"{totals.asked}"</dd></div>
    <div><dt>"Dealt"</dt><dd>"{totals.dealt}"</dd></div>
    <div><dt>"Short"</dt><dd class.danger={totals.short > 0}>"{totals.short}"</dd></div>
    <div><dt>"Spare"</dt><dd>"{totals.spare}"</dd></div>
  </dl>
  <dl class="amounts total" aria-live="polite">
    <div><dt>"Total"</dt><dd>{in_money(totals.charged, sign)}</dd></div>
  </dl>
}
