// A confirmed week, which is the keeper's list to pack from and tick off.
import icons { Icon }
import time { Date }
import widgets/toasts
import ../../share/money { in_money }
import ../../src/history { ConfirmedWeek, Parcel }
import ../../src/ledger
import ./line_list { LineRow, Portion, WeekFigures }
import ./words { balance_in_words, numbered_name, week_name }

pub view PackingList(week: ConfirmedWeek, sign: Str) {
  live packed = week.parcels.count(parcel => parcel.got > 0)
  live collected = week.parcels.count(parcel => parcel.is_collected)

  <header>
    <h1>"{week_name(week.monday)}"</h1>
    <span class="badge success"><Icon name={icons.lock}/>"Confirmed"</span>
  </header>
  <div class="card counter"><WeekFigures totals={week.totals} sign={sign}/></div>
  <hgroup>
    <h2>"Who gets what"</h2>
    if @packed > 0 {
      <p>"Collected by {@collected} of {@packed.with_noun("household", "households")}"</p>
    }
  </hgroup>
  <ol class="list line packing">
    for parcel in week.parcels {
      <ParcelRow monday={week.monday} parcel={parcel} sign={sign}/>
    }
  </ol>
}

view ParcelRow(monday: Date, parcel: Parcel, sign: Str) {
  live request = parcel.request
  live is_collected =
    Server.history.set_collected.pending_for(parcel.place)?.is_collected else parcel.is_collected

  <LineRow place={parcel.place} request={@request}>
    <Portion asked={@request.asked} got={parcel.got}/>
    <span class="tick">
      if parcel.got > 0 {
        <input
          type="checkbox"
          data-tip="Collected"
          aria-label="Collected by {numbered_name(@request.number, @request.name)}"
          checked={@is_collected}
          on.change={Server.history.set_collected(parcel.place, monday, checked)}
        />
      }
    </span>
    <Dues parcel={parcel} sign={sign}/>
  </LineRow>
}

view Dues(parcel: Parcel, sign: Str) {
  live who = numbered_name(parcel.request.number, parcel.request.name)

  // One press is enough even if the balance has moved since the list was opened, so this doesn't
  // use `deciding_on`. The toast says how much was recorded.
  fn pay_off() {
    recorded: Text = "Recorded {in_money(parcel.balance, sign)} from {@who}."
    await Server.ledger.pay_off(parcel.request.id, parcel.balance)
    toasts.show(recorded, kind: :success)
  }

  <p class="dues">
    <span>"{in_money(parcel.charge, sign)} charged"</span>
    <strong>{balance_in_words(parcel.balance, sign)}</strong>
    if parcel.balance > 0 {
      <button class="end" aria-label="Paid by {@who}" on.click={await pay_off()}>"Paid"</button>
    }
  </p>
}
