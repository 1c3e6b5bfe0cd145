// The dialog in which an admin gives the customers that they've ticked to another manager.
import calls
import widgets/dialog
import ../../src/book { Entry }
import ../../src/handover { Assignment }
import ./wording

pub view HandoverDialog(chosen: [Entry], on.done, on.close) {
  live managers = Server.handover.managers()
  live decision = calls.deciding_on(chosen.map(entry => Assignment {
    customer_id: entry.id,
    manager_id: entry.manager_id,
  }))

  <dialog.Dialog aria-label="Handover" on.close={on.close()}>
    <form
      on.submit={
        await Server.handover.give(@decision.seen, form)
        on.done()
      }
    >
      <h2>"Hand over {chosen.size.with_noun("customer", "customers")}"</h2>
      <p>"Their contact details and waiting requests go to the new manager."</p>
      <label>
        "New account manager"
        <select name="to_id" required>
          <option value="">"Choose someone"</option>
          for manager in @managers else [] {
            <option value={manager.id}>{wording.person(manager.person)}</option>
          }
        </select>
      </label>
      <footer>
        <button type="button" on.click={on.close()}>"Cancel"</button>
        <button class="primary">"Hand over"</button>
      </footer>
    </form>
  </dialog.Dialog>
}
