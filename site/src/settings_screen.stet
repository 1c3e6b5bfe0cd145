// The admins' settings. For anyone else the query is refused, and they get the error page.
import locale
import text_search
import widgets/combobox
import widgets/toasts
import ../../src/company
import ./layout { Shell }

view SettingsScreen() at "/settings" in Shell {
  live zones = await Server.company.time_zones()
  live calendar = await Server.company.calendar()
  var typed = ""
  live options =
    @zones.map(zone => option(zone)).filter(it => text_search.contains(it.label, @typed))

  <title>"Settings"</title>
  <header><h1>"Settings"</h1></header>
  <form
    class="card short-form"
    on.submit={
      // allow(unchecked-edit): This is the only field, and saving it is meant to replace the old zone.
      await Server.company.set_time_zone(form)
      toasts.show("The time zone has been saved.", kind: :success)
    }
  >
    <label>
      "The company's time zone"
      <combobox.SearchableSelect
        name="name"
        options={@options[..min(@options.size, 50)]}
        initial={option(@calendar.time_zone)}
        on.search={@typed = value}
      />
    </label>
    <p class="muted">
      "Days and quarters end at midnight there, for everyone. It's now {locale.date(@calendar.today)}."
    </p>
    <footer><button class="primary">"Save"</button></footer>
  </form>
}

fn option(zone: Str) -> combobox.Option {
  combobox.Option { value: zone, label: zone.replace("_", " ") }
}
