// Every order in a table, which is where a closed one is found.
import extra/data_table
import extra/data_table { DataTable, Query }
import ../../src/order_book { Line }
import ./layout { Shell }

view OrderBookScreen(
  edit search: Text = "",
  edit filter: Text = "",
  edit sort: Text = "",
  edit page: Int = 1,
  edit page_size: Int = 25,
) at "/orders" in Shell {
  live found = await Server.order_book.page(Query {
    search: @search,
    filter: @filter,
    sort: @sort,
    page: @page,
    page_size: @page_size,
  })

  live query = Query {
    search: @search,
    filter: @filter,
    sort: @sort,
    page: @page,
    page_size: @page_size,
  }

  live columns = [
    data_table.column("customer", "Customer", cell_class: "wrap"),
    data_table.column("number", "Order"),
    data_table.column("received", "Received"),
    data_table.column("passed", "Passed"),
    data_table.column("spoiled", "Spoiled"),
    data_table.column("unfinished", "Unfinished"),
    data_table.column("required", "Required"),
    data_table.column("spare", "To spare"),
    data_table.column("status", "Status", filter: true),
  ]
  live table = data_table.table(
    @found.rows,
    line => "{line.number}",
    @columns,
    @query,
    default_sort: "-number",
    server_total: @found.total,
    is_loading: @found.query != @query,
    on.query: (@search, @filter, @sort, @page, @page_size) = value.parts(),
  )

  <title>"All orders"</title>
  <header><h1>"All orders"</h1></header>
  <DataTable table={@table} label="Orders" empty="No orders have been entered yet.">
    view cell(line, field) {
      match field {
        "customer" => <OrderLink line={line}/>
        "number" => "{line.number}"
        "spare" if line.spare < 0 => <b class="danger">"{line.spare.abs().with_commas()} short"</b>
        "status" => <span class="badge" class.primary={line.status == :open}>
          {@table.cell_text(line, field)}
        </span>
        else => "{with_commas(@table.cell_text(line, field))}"
      }
    }
  </DataTable>
}

fn with_commas(figure: Str) -> Text { figure.to_int()?.with_commas() else figure }

view OrderLink(line: Line) {
  <div class="customer">
    <a class="row-link" href="/orders/{line.number}">{line.customer}</a>
    <div class="muted">{line.style}</div>
  </div>
}
