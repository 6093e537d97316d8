// The forms that place a standing order and change it.
import editing { Draft }
import widgets/toasts
import ../../share/cartons { in_cartons }
import ../../src/households
import ../../src/overview { Overview }
import ./layout { CartonsField, Field }

pub view JoinForm() {
  <form class="card alone" on.submit={await Server.households.ask_to_join(form)}>
    <hgroup>
      <h1>"Join the round"</h1>
      <p>
        "Tell the keeper who you are and what you'd like. You can change it, or skip a week, later."
      </p>
    </hgroup>
    <Field label="Household name" name="name" placeholder="The Okafors, Mill Lane" required/>
    <CartonsField name="cartons" value="1"/>
    <button class="primary">"Ask to join"</button>
  </form>
}

pub view StandingOrder(household: Overview) {
  <div class="card stack order">
    <hgroup>
      <h2>"Standing order"</h2>
      count = household.details.cartons
      <p>
        if count == 0 { "Paused" } else { "{in_cartons(count)} a week" }
      </p>
    </hgroup>
    if household.may_change { <OrderForm household={household}/> }
  </div>
}

view OrderForm(household: Overview) {
  var draft = Draft.of(household.details)

  <form
    edits={edit @draft}
    key={household.id}
    on.submit={
      await Server.households.update(household.id, form)
      toasts.show("Order saved.", kind: :success)
    }
  >
    <CartonsField value={edit @draft.cartons}/>
    <Field label="Household name" value={edit @draft.name} required/>
    if household.has_account {
      <label><input type="checkbox" checked={edit @draft.wants_mail}/>"Email me my share"</label>
    }
    <button class="primary">"Save order"</button>
    <small class="muted">"To pause for a while, order 0."</small>
  </form>
}
