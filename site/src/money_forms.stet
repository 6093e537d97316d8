// The keeper's forms for a household's money.
import drafts
import editing { Draft }
import widgets/toasts
import ../../share/money { EntryKind }
import ../../src/ledger { NewEntry, OwnPrice }
import ./layout { Field }
import ./money_field { MoneyField }
import ./words { kind_name }

pub view OwnPriceForm(id: Text, saved: OwnPrice) {
  var draft = Draft.of(saved)

  <form
    edits={edit @draft}
    key={id}
    on.submit={
      await Server.ledger.set_own_price(id, form)
      toasts.show("Price saved.", kind: :success)
    }
  >
    <MoneyField label="Own price" value={edit @draft.price} typed={@draft.price.text()}/>
    <small class="muted">"Leave it empty for the flock's price."</small>
    <button>"Save price"</button>
  </form>
}

pub view EntryForm(id: Text) {
  var draft = Draft<NewEntry>.blank()

  <form
    class="card"
    edits={edit @draft}
    key={id}
    on.submit={
      await Server.ledger.record(id, form)
      form.reset()
      toasts.show("Recorded.", kind: :success)
    }
  >
    <hgroup>
      <h2>"Record an entry"</h2>
      <p>"A payment or a write-off lowers the balance. A refund or an extra charge raises it."</p>
    </hgroup>
    <label>
      "Kind"
      <select value={edit @draft.kind}>
        for kind in EntryKind.all { <option value={kind.name}>{kind_name(kind)}</option> }
      </select>
    </label>
    <MoneyField label="Amount" value={edit @draft.amount} typed={@draft.amount.text()} required/>
    <Field label="Note" value={edit @draft.note} autocomplete="off"/>
    <small class="muted">"The note is optional, and the household can read it."</small>

    // With this, an entry counts once even if its reply is lost and the page is then reloaded.
    <drafts.Autosave name="entry {id}"/>
    <button class="primary">"Record"</button>
  </form>
}
