import widgets/combobox { Option, SearchableSelect }
import ../../src/agency

pub view TimeZoneForm(zone: Str) {
  var search = ""
  live found = Server.agency.find_time_zones(@search)

  // allow(unchecked-edit): The field starts blank, and the admin chooses a whole new value.
  <form
    class="stack zone-form"
    on.submit={
      await Server.agency.set_time_zone(form)
      form.reset()
    }
  >
    <p class="muted">"For everyone here, a day begins at midnight in {zone}."</p>
    <div class="field-and-button">
      <div>
        <SearchableSelect
          name="zone"
          aria-label="Time zone"
          placeholder="Find a city, such as Tokyo"
          required
          options={@found.map(names => names.map(name => Option { value: name, label: name }))}
          on.search={@search = value}
        />
      </div>
      <button>"Set time zone"</button>
    </div>
  </form>
}
