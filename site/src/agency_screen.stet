// An admin's settings for the whole agency.
import editing { Draft }
import text_search
import widgets/combobox { Option, SelectField }
import widgets/toasts
import ../../share/currency { Currency }
import ../../src/agency
import ./layout { Shell }

view AgencyScreen() at "/agency" in Shell {
  live setup = await Server.agency.setup()
  live zones = await Server.agency.time_zones()
  var draft = Draft.of(@setup.settings)
  var search = ""
  var saved_before = @setup.settings.currency
  var too_late: Currency? = none
  live options = @zones.map(zone_option).filter(it => text_search.contains(it.label, @search))

  // Locking a field leaves what was chosen in it, so the currency of the trips is put back.
  task put_back_currency {
    restart on @setup, @draft.currency.value()

    saved = @setup.settings.currency
    if @setup.is_currency_fixed and @draft.currency.value() is some(shown) and shown != saved {
      // The draft follows another admin's save only after this has run, and that's no choice.
      if shown != @saved_before { @too_late = shown }
      @draft.currency.set(saved)
    }

    @saved_before = saved
  }

  <title>"Agency"</title>
  <h1>"Agency"</h1>
  <form
    class="card short"
    edits={edit @draft}
    key={1}
    on.submit={
      await Server.agency.save(form)
      toasts.show("The agency's settings are saved.", kind: :success)
    }
  >
    <div>
      <label>
        "Time zone"
        <SelectField
          aria-label="Time zone"
          placeholder="Type a city, such as New York"
          value={edit @draft.time_zone}
          options={@options}
          saved={@setup.settings.time_zone.map(zone_option)}
          on.search={@search = value}
        />
        <small>
          "A hold lasts until midnight here, at the end of its date. Until you choose, that's UTC."
        </small>
      </label>
    </div>
    <label>
      "Currency"
      <select
        aria-label="Currency"
        value={edit @draft.currency}
        disabled={@setup.is_currency_fixed}
      >
        for currency in Currency.all {
          <option value={currency.name}>"{currency.label} ({currency.code})"</option>
        }
      </select>
      <small>"Every price is in this currency, so it's fixed once there's a trip."</small>
    </label>
    if @too_late is some(chosen) {
      <div class="alert warning too-late" role="alert">
        "{chosen.label} came too late. A trip has been started, so the currency is fixed as {@setup.settings.currency.label}."
      </div>
    }
    <footer><button class="primary">"Save"</button></footer>
  </form>
}

fn zone_option(zone: Text) -> Option { Option { value: zone, label: zone.replace("_", " ") } }
