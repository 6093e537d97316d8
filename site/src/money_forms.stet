// The keeper's forms for a household's money.
import editing { Draft }
import widgets/toasts
import ../../src/ledger { OwnPrice }
import ./layout { MoneyField }

pub view OwnPriceForm(id: Text, saved: OwnPrice) {
  var draft = Draft.of(saved)

  <form
    edits={edit @draft}
    key={id}
    on.submit={
      await Server.ledger.set_own_price(id, form)
      toasts.show("Price saved.", kind: :success)
    }
  >
    <MoneyField label="Own price" value={edit @draft.price}/>
    <small class="muted">"Leave it empty for the flock's price."</small>
    <button>"Save price"</button>
  </form>
}
