// Reference calls as cards, each with what its reader may see and do.
import locale
import time { Date }
import ../../share/quarters
import ../../src/shown_calls { ShownCall }
import ./badges { StatusBadge }
import ./call_buttons { CallButtons }
import ./contact_details { ContactDetails }
import ./places_meter { PlacesMeter }
import ./salesperson { Salesperson }
import ./wording

pub view CallCards(listed: [ShownCall], today: Date) {
  <ul class="cards">
    for call in listed key call.terms.id { <CallCard call={call} today={today}/> }
  </ul>
}

view CallCard(call: ShownCall, today: Date) {
  live terms = call.terms

  <li class="card call" class.called-off={@terms.status is :declined | :canceled} tabindex="-1">
    <DayTile day={@terms.day} today={today}/>
    <div class="details">
      <h3>
        <span>
          <a href="/customers/{call.customer_id}">{call.customer}</a>
          <span class="muted">" with "</span>
          if call.is_my_request {
            <a href="/deals/{call.deal_id}">{@terms.pitch.buyer}</a>
          } else {
            {@terms.pitch.buyer}
          }
        </span>
        <StatusBadge status={@terms.status}/>
      </h3>
      <p class="muted">
        <bdi>{@terms.pitch.product}</bdi>
        " · {wording.dollars(@terms.pitch.value)} · Requested by "
        <Salesperson person={call.salesperson}/>
        " · Managed by {call.manager}"
      </p>
      if not call.topic.is_blank() { <p class="prose">{call.topic}</p> }
      if not call.note.is_blank() {
        <p class="prose note">
          <strong>
            if call.is_note_by_salesperson {
              <Salesperson person={call.salesperson}/>
            } else {
              {call.note_by}
            }
            ": "
          </strong>
          {call.note}
        </p>
      }
      if call.awaits_new_manager {
        <p class="alert warning">
          "Nobody can answer this yet, since {call.manager}'s account is disabled. {call.customer} is waiting for a new account manager."
        </p>
      }
      if call.hitch is some(hitch) {
        <p class="alert warning hitch">{wording.hitch(@terms.day, hitch)}</p>
      }
      if call.contact is some(contact) { <ContactDetails contact={contact}/> }
      if call.actions.has(:approve) { <Burden call={call}/> }
    </div>
    <CallButtons call={call} today={today}/>
  </li>
}

view DayTile(day: Date, today: Date) {
  <time class="day-tile" datetime="{day}" title={locale.date(day, :full)}>
    <small>{locale.date(day, :short_month)}</small>
    <strong>"{day.day}"</strong>
    <small>
      if day.year == today.year { {locale.date(day, :short_weekday)} } else { "{day.year}" }
    </small>
  </time>
}

// What the manager needs to know about their customer before they say yes.
view Burden(call: ShownCall) {
  <p class="burden">
    <strong>{wording.rest(call.workload.days_rested)}</strong>
    for usage in [call.workload.this_quarter, call.workload.next_quarter] key usage.quarter {
      <span>"{quarters.label(usage.quarter)}: " <PlacesMeter usage={usage}/></span>
    }
  </p>
}
