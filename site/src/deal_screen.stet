// One deal, where its salesperson finds references and records how it ended.
import calls
import icons { Icon }
import router
import time { Date }
import widgets/dialog
import ../../src/company
import ../../src/deals { ShownDeal }
import ../../src/records { Stage }
import ../../src/references
import ./badges { StageBadge }
import ./call_card { CallCards }
import ./deal_forms { EditDealDialog }
import ./layout { Shell }
import ./suggestions { Suggestions }
import ./wording

view DealScreen(
  id: Text,
  edit first: Date? = none,
  edit last: Date? = none,
) at "/deals/{id}" in Shell {
  live deal = await Server.deals.get(id)
  live its_calls = await Server.references.for_deal(id)
  live calendar = await Server.company.calendar()
  live pitch = @deal.pitch
  live can_request = @deal.is_mine and @deal.stage is :open

  <title>{@pitch.buyer}</title>
  <header>
    <hgroup>
      <h1>"{@pitch.buyer} " <StageBadge stage={@deal.stage}/></h1>
      <p>
        "{@pitch.industry} · {@pitch.product} · {wording.dollars(@pitch.value)} · {@deal.salesperson}"
      </p>
    </hgroup>
    <StageButtons deal={@deal}/>
    if @deal.is_mine {
      <OwnerButtons deal={@deal} can_delete={@its_calls.is_empty()}/>
    }
  </header>
  if not @its_calls.is_empty() {
    <section>
      <h2>"Calls for this deal"</h2><CallCards listed={@its_calls} today={@calendar.today}/>
    </section>
  } else if not @can_request {
    <p class="empty">"No call has been requested for this deal."</p>
  }
  if @can_request {
    <Suggestions
      deal_id={id}
      today={@calendar.today}
      chosen_first={edit @first}
      chosen_last={edit @last}
    />
  }
}

view StageButtons(deal: ShownDeal) {
  live decision = calls.deciding_on(deal.stage)

  fn close_as(stage: Stage) {
    if await dialog.confirm(
      "Mark {deal.pitch.buyer} as {stage.name}?",
      detail: "Its waiting requests and any calls after today will be canceled.",
      accept: "Mark as {stage.name}",
    ) {
      await Server.deals.set_stage(deal.id, @decision.seen, stage)
    }
  }

  if deal.stage is :open {
    <button on.click={await close_as(:won)}><Icon name={icons.trophy}/>"We won"</button>
    <button on.click={await close_as(:lost)}>"We lost"</button>
  } else {
    <button on.click={await Server.deals.set_stage(deal.id, @decision.seen, :open)}>
      "Reopen"
    </button>
  }
}

view OwnerButtons(deal: ShownDeal, can_delete: Bool) {
  live decision = calls.deciding_on(deal.pitch)
  var is_editing = false

  <button class="ghost" on.click={@is_editing = true}>"Edit"</button>
  <button
    hidden={not can_delete}
    class="ghost icon"
    aria-label="Delete {deal.pitch.buyer}"
    on.click={
      if await dialog.confirm("Delete this deal?", accept: "Delete", is_destructive: true) {
        await Server.deals.delete(deal.id, @decision.seen)
        router.push("/deals")
      }
    }
  >
    <Icon name={icons.trash}/>
  </button>
  if @is_editing {
    <EditDealDialog deal={deal} on.close={@is_editing = false}/>
  }
}
