// A customer's time off on their page, and the dialogs in which their manager changes it.
import editing { Draft }
import locale
import time { Date }
import widgets/dialog
import ../../src/book { Entry }
import ../../src/records { Gap }
import ../../src/time_off { Period, TimeOff }
import ./layout { Field }

pub view TimeOffCard(entry: Entry, shown: TimeOff, today: Date) {
  var is_changing_gap = false
  var is_adding = false

  <div class="card stack time-off">
    <h2>"Time off"</h2>
    if shown.gap == 0 {
      <p class="muted">"No gap is needed between calls."</p>
    } else {
      <p>"At least {shown.gap.with_noun("day", "days")} from one call to the next."</p>
    }
    if shown.away.is_empty() {
      <p class="muted">"No time away is planned."</p>
    } else {
      <ul class="list">
        for period in shown.away {
          <li>
            <div>"Away {dates(period)}"</div>
            if entry.is_mine {
              <button
                class="ghost small"
                aria-label="Remove {dates(period)}"
                on.click={await Server.time_off.remove_away(period.id)}
              >
                "Remove"
              </button>
            }
          </li>
        }
      </ul>
    }
    if entry.is_mine {
      <div class="row">
        <button on.click={@is_changing_gap = true}>"Change the gap"</button>
        <button on.click={@is_adding = true}>"Add time away"</button>
      </div>
    }
  </div>
  if @is_changing_gap {
    <GapDialog entry={entry} gap={shown.gap} on.close={@is_changing_gap = false}/>
  }
  if @is_adding {
    <AwayDialog entry={entry} today={today} on.close={@is_adding = false}/>
  }
}

fn dates(period: Period) -> Text {
  if period.first == period.last { return locale.date(period.first) }
  "{locale.date(period.first)} to {locale.date(period.last)}"
}

view GapDialog(entry: Entry, gap: Gap, on.close) {
  var draft = Draft.of(gap)

  <dialog.Dialog aria-label="Gap" on.close={on.close()}>
    <form
      edits={edit @draft}
      key={entry.id}
      on.submit={
        await Server.time_off.set_gap(entry.id, form)
        on.close()
      }
    >
      <hgroup>
        <h2>"A gap for {entry.profile.name}"</h2><p>"A gap of 0 allows two calls on one day."</p>
      </hgroup>
      <Field
        label="Fewest days from one call to the next"
        inputmode="numeric"
        value={edit @draft}
        required
      />
      <footer>
        <button type="button" on.click={on.close()}>"Cancel"</button>
        <button class="primary">"Save"</button>
      </footer>
    </form>
  </dialog.Dialog>
}

view AwayDialog(entry: Entry, today: Date, on.close) {
  <dialog.Dialog aria-label="Time away" on.close={on.close()}>
    <form
      on.submit={
        _ = await Server.time_off.add_away(entry.id, form)
        on.close()
      }
    >
      <hgroup>
        <h2>"When is {entry.profile.name} away?"</h2>
        <p>"No call can be booked on either of these days, or between them."</p>
      </hgroup>
      <Field label="First day" name="first" type="date" required/>
      <Field label="Last day" name="last" type="date" min={today} required/>
      <footer>
        <button type="button" on.click={on.close()}>"Cancel"</button>
        <button class="primary">"Add"</button>
      </footer>
    </form>
  </dialog.Dialog>
}
