// The customers who could vouch for a deal, and the dialog that requests a call with one.
import avatar { Avatar }
import icons { Icon }
import time { Date }
import widgets/dialog
import widgets/toasts
import ../../share/days
import ../../share/quarters
import ../../src/matching { Fit, Reason, Spared, Suggested }
import ../../src/references
import ./day_field { DayField }
import ./layout { Field }
import ./places_meter { PlacesMeter }
import ./wording

const shown_at_first = 5

pub view Suggestions(
  deal_id: Text,
  today: Date,
  edit chosen_first: Date?,
  edit chosen_last: Date?,
) {
  live first = @chosen_first else days_after(today, 7)
  live last = @chosen_last else days_after(today, 30)

  // This isn't awaited, so that the rest of the screen doesn't wait for it, or fail with it.
  live answer = Server.matching.for_deal(deal_id, @first, @last)

  // This is a copy, so that the dialog stays to explain if the customer fills up meanwhile.
  var chosen: Suggested? = none

  fn choose_days(first_day: Date, last_day: Date) {
    @chosen_first = first_day
    @chosen_last = last_day
  }

  <section>
    <header>
      <hgroup>
        <h2>"Who to ask"</h2>
        <p>
          "The closest matches come first, and then whoever has rested longest. Anyone with a request waiting for each place is spoken for, and goes last."
        </p>
      </hgroup>
    </header>
    <form
      class="buyer-days"
      aria-label="The days that suit the buyer"
      on.submit={
        choose_days(form)
        form.reset()
      }
    >
      <Field
        label="Buyer's first day"
        name="first_day"
        type="date"
        value={@first}
        min={today}
        max={days.last_bookable(today)}
        required
      />
      <Field
        label="Buyer's last day"
        name="last_day"
        type="date"
        value={@last}
        min={today}
        max={days.last_bookable(today)}
        required
      />
      <button>"Find who's free"</button>
    </form>
    if @answer.failure is some(failure) {
      <p class="alert danger" role="alert">{failure.message}</p>
    } else if @answer is some(:refused(refusal)) {
      <p class="alert danger" role="alert">{refusal}</p>
    } else if @answer is some(:found(matches)) {
      <Shortlist suggested={matches.suggested} on.choose={@chosen = value}/>
      if not matches.spared.is_empty() { <SparedList spared={matches.spared}/> }
    }
  </section>
  if @chosen is some(offer) {
    <RequestDialog deal_id={deal_id} offer={offer} today={today} on.close={@chosen = none}/>
  }
}

fn days_after(today: Date, count: Int) -> Date {
  today.plus_days(count) else panic("the calendar doesn't end that soon")
}

view Shortlist(suggested: [Suggested], on.choose: Suggested) {
  var shows_all = false
  live count = if @shows_all { suggested.size } else { min(suggested.size, shown_at_first) }
  live best = suggested.find_where(offer => not offer.has_declined)

  if suggested.is_empty() {
    <p class="empty">"Nobody else with this industry or product can take a call then."</p>
  } else {
    <ol class="cards suggestions">
      for i, offer in suggested[..@count] key offer.entry.id {
        <Suggestion offer={offer} is_best={@best == i} on.choose={on.choose(offer)}/>
      }
    </ol>
  }
  if @count < suggested.size {
    <button on.click={@shows_all = true}>"Show {suggested.size - @count} more"</button>
  }
}

table fit_label(fit: Fit) -> Str {
  :both     => "Same industry and product"
  :product  => "Same product"
  :industry => "Same industry"
}

view Suggestion(offer: Suggested, is_best: Bool, on.choose) {
  live profile = offer.entry.profile
  live load = offer.entry.workload
  live opening = offer.opening

  <li class="card suggestion" class.best={is_best}>
    <Avatar name={@profile.name}/>
    <div class="details">
      <h3>
        <a href="/customers/{offer.entry.id}">{@profile.name}</a>
        <span class="badge" class.success={offer.fit is :both}>{fit_label(offer.fit)}</span>
        if @opening.is_spoken_for { <span class="badge warning">"Spoken for"</span> }
        if offer.has_declined { <span class="badge warning">"Declined for this deal"</span> }
      </h3>
      <p class="muted">
        "{@profile.industry} · {@profile.product} · Managed by {offer.entry.manager}"
      </p>
      if not @profile.talking_points.is_blank() { <p class="prose">{@profile.talking_points}</p> }
    </div>
    <div class="workload">
      <strong>{wording.rest(@load.days_rested)}</strong>
      <span class="free-day">"Free on {days.label(@opening.day)}"</span>
      <span>
        "{quarters.label(@opening.usage.quarter)}: " <PlacesMeter usage={@opening.usage}/>
      </span>
      if @load.waiting > 0 {
        <small class="muted">"{@load.waiting.with_noun("request", "requests")} waiting"</small>
      }
    </div>
    <button
      class.primary={is_best}
      aria-label="Request a call with {@profile.name}"
      on.click={on.choose()}
    >
      "Request a call"
    </button>
  </li>
}

fn why_spared(reason: Reason) -> Text {
  match reason {
    :needs_manager => "is waiting for a new account manager"
    :paused => "is paused"
    :not_free_until(day) => "isn't free until {days.label(day)}"
    :no_free_day => "has no free day from then to the end of next quarter"
  }
}

view SparedList(spared: [Spared]) {
  <div class="spared">
    <h3 class="with-icon"><Icon name={icons.coffee}/>"Being spared"</h3>
    <ul>
      for one in spared {
        <li><a href="/customers/{one.id}">{one.name}</a>" {why_spared(one.reason)}."</li>
      }
    </ul>
  </div>
}

view RequestDialog(deal_id: Text, offer: Suggested, today: Date, on.close) {
  <dialog.Dialog aria-label="Request" on.close={on.close()}>
    <form
      on.submit={
        // allow(unchecked-edit): This adds a call, and its day is only a proposal.
        _ = await Server.references.request(deal_id, offer.entry.id, form)
        toasts.show("Your request has gone to {offer.entry.manager}.", kind: :success)
        on.close()
      }
    >
      <hgroup>
        <h2>"A call with {offer.entry.profile.name}"</h2>
        <p>"You'll get their contact details once {offer.entry.manager} approves."</p>
      </hgroup>
      <DayField initial={offer.opening.day} today={today}/>
      <label>"What does the buyer want to know?" <textarea name="topic"></textarea></label>
      <footer>
        <button type="button" on.click={on.close()}>"Cancel"</button>
        <button class="primary">"Send the request"</button>
      </footer>
    </form>
  </dialog.Dialog>
}
