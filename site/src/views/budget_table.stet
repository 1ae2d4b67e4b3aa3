import extra/data_table { Query, column }
import ../statement { Row }
import ../store { money }

// The rows keep their order, and all show at once, since the table is for printing.
pub view BudgetTable(label: Str, rows: List<Row>, first_heading: Str, lender_heading: Str) {
  live columns = [
    column("label", first_heading, sortable: false, cell_class: "wrap"),
    column("basis", "For", sortable: false, cell_class: "wrap"),
    column("total", "Amount", sortable: false),
    column("lender", lender_heading, sortable: false),
    column("home", "Benin City bears", sortable: false),
  ]

  live table = data_table.table(rows, row => "{row.is_total} {row.label}", @columns, Query {
    page_size: rows.size,
  })

  <data_table.Table table={@table} label={label} class="budget-table">
    view cell(row, field) {
      match field {
        "label" => <span class.total={row.is_total}>{row.label}</span>
        "basis" => <span class="muted">{row.basis}</span>
        "total" => "{money(row.total)}"
        "lender" => <Borne row={row}/>
        else => "{money(row.home)}"
      }
    }
  </data_table.Table>
}

view Borne(row: Row) {
  match row.agreed {
    none => "{money(row.lender)}"
    some(0) => <span class="muted">"not agreed"</span>
    some(percent) => {
      <span class="set-tag">
        if percent == 100 { "in full" } else { "{percent}%" }
      </span>
      " {money(row.lender)}"
    }
  }
}
