// The first screen: a person's calls, beginning with those that need them.
import icons { Icon }
import locale
import time { Date }
import ../../share/quarters
import ../../src/account
import ../../src/agenda
import ../../src/company
import ../../src/shown_calls { ShownCall }
import ./call_card { CallCards }
import ./layout { Shell }

view AgendaScreen() at "/" in Shell {
  live me = await Server.account.me()
  live mine = await Server.agenda.current()
  live calendar = await Server.company.calendar()
  live today = @calendar.today

  <title>"Your calls"</title>
  <header>
    <hgroup>
      <h1>"Your calls"</h1>
      <p>"{locale.date(@today, :full)} · {quarters.label(quarters.of(@today))}"</p>
    </hgroup>
    <a class="button" href="/history">"Past calls"</a>
  </header>
  <Group heading="Needs your answer" listed={@mine.to_answer} today={@today}/>
  <Group heading="Mark these once they're held" listed={@mine.to_complete} today={@today}/>
  <Group heading="Coming up" listed={@mine.coming_up} today={@today}/>
  <Group heading="Waiting for approval" listed={@mine.waiting} today={@today}/>
  if [@mine.to_answer, @mine.to_complete, @mine.coming_up, @mine.waiting].all(it => it.is_empty()) {
    <div class="empty">
      <Icon name={icons.coffee}/>
      <h2>"All quiet"</h2>
      <p>"No call needs you. When a buyer wavers, add the deal and see who could vouch for us."</p>
      <div class="row">
        <a class="button primary" href="/deals">"Go to your deals"</a>
        if @me.may_list_customers { <a class="button" href="/customers/new">"Add a customer"</a> }
      </div>
    </div>
  }
}

view Group(heading: Str, listed: [ShownCall], today: Date) {
  if not listed.is_empty() {
    <section>
      <h2>"{heading} " <span class="muted">"({listed.size})"</span></h2>
      <CallCards listed={listed} today={today}/>
    </section>
  }
}
