// One customer's page in the book.
import calls
import icons { Icon }
import router
import widgets/dialog
import ../../share/contact_window { contact_days }
import ../../share/quarters
import ../../src/book { Entry }
import ../../src/company
import ../../src/customers
import ../../src/references
import ../../src/workload { Workload }
import ./call_card { CallCards }
import ./contact_details { ContactDetails }
import ./layout { Shell }
import ./places_meter { PlacesMeter }
import ./time_off_card { TimeOffCard }
import ./wording

view CustomerScreen(id: Text) at "/customers/{id}" in Shell {
  live page = await Server.book.page(id)
  live its_calls = await Server.references.with_customer(id)
  live calendar = await Server.company.calendar()
  live entry = @page.entry
  live profile = @entry.profile

  <title>{@profile.name}</title>
  <header>
    <hgroup>
      <h1>{@profile.name}</h1>
      <p>"{@profile.industry} · {@profile.product} · Managed by {@entry.manager}"</p>
    </hgroup>
    if @entry.is_mine {
      <div class="row"><ManagerButtons entry={@entry} can_delete={@its_calls.is_empty()}/></div>
    }
  </header>
  if @entry.is_paused {
    <p class="alert warning">
      "{@profile.name} is paused, so no call can be requested or approved."
    </p>
  }
  <WorkloadStats load={@entry.workload}/>
  <div class="columns">
    <div class="card stack">
      <h2>"Happy to talk about"</h2>
      if @profile.talking_points.is_blank() {
        <p class="muted">"Nothing has been noted."</p>
      } else {
        <p class="prose">{@profile.talking_points}</p>
      }
    </div>
    <div class="card stack">
      <h2>"Who takes the calls"</h2>
      if @page.contact is some(contact) {
        <ContactDetails contact={contact}/>
      } else {
        <p class="muted with-icon">
          <Icon name={icons.lock}/>
          if @page.has_contact_expired {
            "Your last call was over {contact_days} days ago, so it takes a new approved call to see this."
          } else {
            "You'll see this once {@entry.manager} approves a call for you."
          }
        </p>
      }
    </div>
    <TimeOffCard entry={@entry} shown={@page.time_off} today={@calendar.today}/>
  </div>
  if not @its_calls.is_empty() {
    <section><h2>"Calls"</h2><CallCards listed={@its_calls} today={@calendar.today}/></section>
  }
}

view WorkloadStats(load: Workload) {
  <dl class="stats">
    for usage in [load.this_quarter, load.next_quarter] key usage.quarter {
      <div>
        <dt>"Calls in {quarters.label(usage.quarter)}"</dt>
        <dd><PlacesMeter usage={usage}/></dd>
        <dd>"{usage.completed} completed, {usage.approved} approved"</dd>
      </div>
    }
    <div>
      <dt>"Rest"</dt>
      <dd>{wording.rest(load.days_rested)}</dd>
      <dd>"{load.waiting.with_noun("request", "requests")} waiting"</dd>
    </div>
  </dl>
}

view ManagerButtons(entry: Entry, can_delete: Bool) {
  live decision = calls.deciding_on(entry.profile)

  <a class="button" href="/customers/{entry.id}/edit">"Edit"</a>
  <button on.click={await Server.customers.set_paused(entry.id, not entry.is_paused)}>
    if entry.is_paused { "Resume" } else { "Pause" }
  </button>
  <button
    hidden={not can_delete}
    class="ghost icon"
    aria-label="Delete {entry.profile.name}"
    on.click={
      if await dialog.confirm(
        "Delete {entry.profile.name}?",
        accept: "Delete",
        is_destructive: true,
      ) {
        await Server.customers.delete(entry.id, @decision.seen)
        router.push("/customers")
      }
    }
  >
    <Icon name={icons.trash}/>
  </button>
}
