// The buttons on a call's card, and the dialog that each opens. The server says which to offer.
import calls
import time { Date }
import widgets/dialog
import ../../src/access { CallAction }
import ../../src/records { Note }
import ../../src/references
import ../../src/shown_calls { ShownCall }
import ./day_field { DayField }
import ./wording

// What's entered in the dialog. Only approving and moving ask for a day.
data Answer { day: Date?, note: Note = "" }

table button_label(step: CallAction) -> Str {
  :approve  => "Approve"
  :decline  => "Decline"
  :move     => "Move"
  :complete => "Mark completed"
  :cancel   => "Cancel"
}

table question(step: CallAction) -> Str {
  :approve  => "Approve this call?"
  :decline  => "Decline this request?"
  :move     => "Move this call?"
  :complete => "Was this call held?"
  :cancel   => "Cancel this call?"
}

table consequence(step: CallAction) -> Str {
  :approve  => "It takes one of the customer's places, and the salesperson gets their contact details."
  :decline  => "The salesperson can then ask someone else, or for another day."
  :move     => "It counts toward the quarter of its new day."
  :complete => "It keeps its place for good, and can no longer be canceled."
  :cancel   => "It won't count toward the customer's limit."
}

pub view CallButtons(call: ShownCall, today: Date) {
  live decision = calls.deciding_on(call.terms)
  var asking: CallAction? = none

  fn send(step: CallAction, answer: Answer) {
    day = answer.day else call.terms.day
    match step {
      :approve => await Server.references.approve(@decision.seen, day, answer.note)
      :decline => await Server.references.decline(@decision.seen, answer.note)
      :move => await Server.references.move(@decision.seen, day, answer.note)
      :complete => await Server.references.complete(@decision.seen)
      :cancel => await Server.references.cancel(@decision.seen, answer.note)
    }

    @asking = none
  }

  if not call.actions.is_empty() {
    <div class="row call-buttons">
      for step in call.actions key step {
        <button class.primary={step is :approve} on.click={@asking = step}>
          {button_label(step)}
        </button>
      }
    </div>
  }
  if @asking is some(step) {
    <StepDialog
      call={call}
      step={step}
      today={today}
      on.answer={await send(step, value)}
      on.close={@asking = none}
    />
  }
}

view StepDialog(call: ShownCall, step: CallAction, today: Date, on.answer: Answer, on.close) {
  // This is a copy, so that the day in the form doesn't change just as the manager says yes.
  var next_free = call.hitch?.next_free

  <dialog.Dialog aria-label={question(step)} on.close={on.close()}>
    // allow(unchecked-edit): The saved day is in the Seen that goes with the answer.
    <form on.submit={await on.answer(form)}>
      <hgroup>
        <h2>{question(step)}</h2><p>"{call.customer} with {call.terms.pitch.buyer}"</p>
      </hgroup>
      <p>{consequence(step)}</p>
      if step is :approve and call.hitch is some(hitch) {
        <p class="alert warning">{wording.hitch(call.terms.day, hitch)}</p>
      }
      if step is :approve | :move {
        <DayField initial={@next_free else call.terms.day} today={today}/>
      }
      if step is not :complete {
        <label>"Add a note, if you like" <textarea name="note"></textarea></label>
      }
      <footer>
        <button type="button" on.click={on.close()}>"Back"</button>
        <button class={if step is :decline | :cancel { "danger" } else { "primary" }}>
          "Yes, {step.name} it"
        </button>
      </footer>
    </form>
  </dialog.Dialog>
}
