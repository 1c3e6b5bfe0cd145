// The customers who could vouch for a deal, and the dialog that requests a call with one.
import avatar { Avatar }
import icons { Icon }
import time { Date }
import widgets/dialog
import widgets/toasts
import ../../share/quarters
import ../../src/matching { Fit, Match, Matches }
import ../../src/references
import ./day_field { DayField }
import ./places_meter { PlacesMeter }
import ./wording

const shown_at_first = 5

pub view Suggestions(deal_id: Text, matches: Matches, today: Date, edit is_next_quarter: Bool) {
  var shows_all = false
  live count = if @shows_all {
    matches.suggested.size
  } else {
    min(matches.suggested.size, shown_at_first)
  }

  live best = matches.suggested.find_where(offer => not offer.has_declined)

  // This is a copy, so that the dialog stays to explain if the customer fills up meanwhile.
  var chosen: Match? = none

  <section>
    <header>
      <hgroup>
        <h2>"Who to ask"</h2>
        <p>"The closest matches come first, and then whoever has rested longest."</p>
      </hgroup>
      <div class="segmented" role="group" aria-label="When the call would be">
        <button aria-pressed={not @is_next_quarter} on.click={@is_next_quarter = false}>
          "This quarter"
        </button>
        <button aria-pressed={@is_next_quarter} on.click={@is_next_quarter = true}>
          "Next quarter"
        </button>
      </div>
    </header>
    if matches.suggested.is_empty() {
      <p class="empty">"Nobody else with this industry or product can take a call then."</p>
    } else {
      <ol class="cards suggestions">
        for i, offer in matches.suggested[..@count] key offer.entry.id {
          <Suggestion offer={offer} is_best={@best == i} on.choose={@chosen = offer}/>
        }
      </ol>
    }
    if @count < matches.suggested.size {
      <button on.click={@shows_all = true}>"Show {matches.suggested.size - @count} more"</button>
    }
    if not matches.spared.is_empty() { <Spared spared={matches.spared}/> }
  </section>
  if @chosen is some(offer) {
    <RequestDialog deal_id={deal_id} offer={offer} today={today} on.close={@chosen = none}/>
  }
}

table fit_label(fit: Fit) -> Str {
  :both     => "Same industry and product"
  :product  => "Same product"
  :industry => "Same industry"
}

view Suggestion(offer: Match, is_best: Bool, on.choose) {
  live profile = offer.entry.profile
  live load = offer.entry.workload

  <li class="card suggestion" class.best={is_best}>
    <Avatar name={@profile.name}/>
    <div class="details">
      <h3>
        <a href="/customers/{offer.entry.id}">{@profile.name}</a>
        <span class="badge" class.success={offer.fit is :both}>{fit_label(offer.fit)}</span>
        if offer.has_declined { <span class="badge warning">"Declined for this deal"</span> }
      </h3>
      <p class="muted">
        "{@profile.industry} · {@profile.product} · Managed by {offer.entry.manager}"
      </p>
      if not @profile.talking_points.is_blank() { <p class="prose">{@profile.talking_points}</p> }
    </div>
    <div class="workload">
      <strong>{wording.rest(@load.days_rested)}</strong>
      <PlacesMeter usage={offer.usage}/>
      if @load.waiting > 0 {
        <small class="muted">"{@load.waiting.with_noun("request", "requests")} waiting"</small>
      }
    </div>
    <button
      class.primary={is_best}
      aria-label="Request a call with {@profile.name}"
      on.click={on.choose()}
    >
      "Request a call"
    </button>
  </li>
}

view Spared(spared: [Match]) {
  <div class="spared">
    <h3 class="with-icon"><Icon name={icons.coffee}/>"Being spared"</h3>
    <ul>
      for one in spared key one.entry.id {
        <li>
          <a href="/customers/{one.entry.id}">{one.entry.profile.name}</a>
          if one.needs_manager {
            " is waiting for a new account manager."
          } else if one.entry.is_paused {
            " is paused."
          } else {
            " has no calls left in {quarters.label(one.usage.quarter)}."
          }
        </li>
      }
    </ul>
  </div>
}

view RequestDialog(deal_id: Text, offer: Match, today: Date, on.close) {
  <dialog.Dialog aria-label="Request" on.close={on.close()}>
    <form
      on.submit={
        // allow(unchecked-edit): This adds a call, and its day is only a proposal.
        _ = await Server.references.request(deal_id, offer.entry.id, form)
        toasts.show("Your request has gone to {offer.entry.manager}.", kind: :success)
        on.close()
      }
    >
      <hgroup>
        <h2>"A call with {offer.entry.profile.name}"</h2>
        <p>"You'll get their contact details once {offer.entry.manager} approves."</p>
      </hgroup>
      <DayField initial={day_to_propose(offer.usage.quarter, today)} today={today}/>
      <label>"What does the buyer want to know?" <textarea name="topic"></textarea></label>
      <footer>
        <button type="button" on.click={on.close()}>"Cancel"</button>
        <button class="primary">"Send the request"</button>
      </footer>
    </form>
  </dialog.Dialog>
}

// That's a week from today, or the day in the quarter that's nearest to it.
fn day_to_propose(quarter: quarters.Quarter, today: Date) -> Date {
  in_a_week = today.plus_days(7) else today
  min(max(in_a_week, quarters.first_day(quarter)), quarters.last_day(quarter))
}
