const billing: CategoryId = 0
const refund: CategoryId = 1
const late: CategoryId = 2
const invoice: CategoryId = 3

fn weigh(supports: [(CategoryId, u32)], vetoed: [CategoryId] = []) -> List<(CategoryId, Int)> {
  var hierarchy = Hierarchy.new()
  _ = hierarchy.add(Category { path: "billing" })
  _ = hierarchy.add(Category { path: "billing/refund", parent: billing })
  _ = hierarchy.add(Category { path: "billing/refund/late", parent: refund })
  _ = hierarchy.add(Category { path: "billing/invoice", parent: billing })

  all = supports.map(((category, weight)) => Support { category, weight })
  hierarchy.weigh(all, Set.of(vetoed)).map((id, weight) => (id, weight)).sorted()
}

test "evidence counts for the categories above, and not for those below" {
  expect weigh([(refund, 2), (invoice, 3), (refund, 1)])
    == [(billing, 6), (refund, 3), (invoice, 3)]
  expect weigh([]).is_empty()
}

test "a veto blocks what's below it, and that evidence counts for nothing above" {
  expect weigh([(late, 2)], [refund]).is_empty()
  expect weigh([(late, 2), (invoice, 3)], [refund]) == [(billing, 3), (invoice, 3)]
}
