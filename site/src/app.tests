import test_tabs { css, open_tab }
import ./rules/lenders { Agreement }
import ./rules/samples { plaque, project_of }
import ./visits { headline, open_project }

with test_tabs

test "a first visit shows the example" { expect headline(open_tab("/"))[0] == "23 objects" }

test "the figures at the top leave out what's unresolved, and say who bears what" {
  var entered = project_of([plaque("A"), plaque("B", value: none)])
  entered.lenders[0].agreement = Agreement { couriers: 100 }
  entered.terms.naira_per_unit = 1000
  expect open_project(entered).texts(css(".figures dd")) == [
    "1 object",
    "1 more unresolved",
    "1 shipment",
    "1 crate",
    "$7,025",
    "lenders bear $3,380",
    "$3,645",
    "₦3,645,000",
  ]
}
