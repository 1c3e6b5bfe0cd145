// The list of someone's deals, or of everyone's for an admin.
import fields
import icons { Icon }
import extra/data_table { DataTable }
import ../../src/deals { ShownDeal }
import ./badges { StageBadge }
import ./deal_forms { NewDealDialog }
import ./layout { Shell }
import ./wording

data Row { deal: ShownDeal, stage: Text }

Row is fields.Fields

view DealsScreen() at "/deals" in Shell {
  live listed = await Server.deals.list()
  live has_others = @listed.any(deal => not deal.is_mine)
  live columns = [
    data_table.column("deal.pitch.buyer", "Buyer"),
    data_table.column("deal.pitch.industry", "Industry"),
    data_table.column("deal.pitch.product", "Product"),
    data_table.column(
      "deal.salesperson",
      "Salesperson",
      filter: @has_others,
      hidden: not @has_others,
    ),
    data_table.column("stage", "Stage", filter: true),
    data_table.column("deal.pitch.value", "Value"),
  ]
  live rows = @listed.map(deal => Row { deal, stage: wording.stage(deal.stage) })
  live table = data_table.table(@rows, row => row.deal.id, @columns)
  var is_adding = false

  <title>"Deals"</title>
  <header>
    <hgroup>
      <h1>"Deals"</h1><p>"Buyers who want to hear from a customer before they sign."</p>
    </hgroup>
    <button class="primary" on.click={@is_adding = true}>
      <Icon name={icons.plus}/>"Add a deal"
    </button>
  </header>
  <DataTable table={@table} label="Deals" empty="Add a deal to see who could vouch for us.">
    view cell(row, field) {
      match field {
        "deal.pitch.buyer" => <a class="row-link named" href="/deals/{row.deal.id}">
          {row.deal.pitch.buyer}
        </a>
        "stage" => <StageBadge stage={row.deal.stage}/>
        "deal.pitch.value" => "{wording.dollars(row.deal.pitch.value)}"
        else => "{@table.cell_text(row, field)}"
      }
    }
  </DataTable>
  if @is_adding { <NewDealDialog on.close={@is_adding = false}/> }
}
