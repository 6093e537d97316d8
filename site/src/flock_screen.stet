// The keeper's settings.
import editing { Draft }
import locale
import text_search
import widgets/combobox
import widgets/toasts
import ../../src/flock
import ./layout { Field, Shell }
import ./money_field { MoneyField }

view FlockScreen() at "/flock" in Shell {
  live details = await Server.flock.details()
  live zones = await Server.flock.zones()
  live today = await Server.flock.today()
  var draft = Draft.of(@details)
  var search = ""
  live matches =
    @zones.map(zone => zone_option(zone)).filter(it => text_search.contains(it.label, @search))

  <title>"Your flock"</title>
  <form
    class="card alone"
    edits={edit @draft}
    key={1}
    on.submit={
      await Server.flock.update(form)
      toasts.show("Saved.", kind: :success)
    }
  >
    <h1>"Your flock"</h1>
    <Field label="Name of the round" value={edit @draft.name} required/>
    <MoneyField
      label="Price of a carton"
      value={edit @draft.price}
      typed={@draft.price.text()}
      required
    />
    <Field label="Currency sign" value={edit @draft.sign} required/>
    <label>
      "Where and when to collect"
      <textarea
        value={edit @draft.pickup}
        placeholder="Saturdays from 9, in the cool box on the porch"
      ></textarea>
    </label>
    <label>
      "Time zone"
      <combobox.SelectField
        value={edit @draft.zone}
        options={@matches}
        saved={@details.zone.map(zone => zone_option(zone))}
        no_options="Try the nearest large city."
        on.search={@search = value}
      />
    </label>
    <small class="muted">
      "A week ends at midnight on Sunday. In {@details.zone else "UTC"}, today is {locale.date(@today, :full)}."
    </small>
    <button class="primary">"Save"</button>
  </form>
}

fn zone_option(zone: Str) -> combobox.Option {
  combobox.Option { value: zone, label: zone.replace("_", " ") }
}
