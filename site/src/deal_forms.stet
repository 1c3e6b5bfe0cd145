// The dialogs in which a salesperson adds a deal, and edits one.
import editing { Draft }
import router
import widgets/dialog
import ../../src/book
import ../../src/deals { ShownDeal }
import ../../src/records { Pitch }
import ./category_field { CategoryField }
import ./layout { Field }

pub view NewDealDialog(on.close) {
  var draft = Draft<Pitch>.blank()

  <dialog.Dialog aria-label="New deal" on.close={on.close()}>
    <form
      edits={edit @draft}
      key={1}
      on.submit={
        id = await Server.deals.add(form)
        router.push("/deals/{id}")
      }
    >
      <h2>"Who needs convincing?"</h2>
      <PitchFields pitch={edit @draft}/>
      <footer>
        <button type="button" on.click={on.close()}>"Cancel"</button>
        <button class="primary">"Find a reference"</button>
      </footer>
    </form>
  </dialog.Dialog>
}

pub view EditDealDialog(deal: ShownDeal, on.close) {
  var draft = Draft.of(deal.pitch)

  <dialog.Dialog aria-label="Edit the deal" on.close={on.close()}>
    <form
      edits={edit @draft}
      key={deal.id}
      on.submit={
        await Server.deals.update(deal.id, form)
        on.close()
      }
    >
      <h2>"Edit the deal"</h2>
      <PitchFields pitch={edit @draft}/>
      <footer>
        <button type="button" on.click={on.close()}>"Cancel"</button>
        <button class="primary">"Save"</button>
      </footer>
    </form>
  </dialog.Dialog>
}

view PitchFields(edit pitch: Draft<Pitch>) {
  live known = Server.book.categories()

  <Field label="Buyer's company" value={edit @pitch.buyer} required autocomplete="off"/>
  <CategoryField
    label="Their industry"
    known={@known?.industries else []}
    choice={edit @pitch.industry}
  />
  <CategoryField
    label="Product they want"
    known={@known?.products else []}
    choice={edit @pitch.product}
  />
  <Field label="Value in dollars" inputmode="numeric" value={edit @pitch.value} required/>
}
