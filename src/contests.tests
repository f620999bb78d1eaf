import ./hierarchy { Category }

fn top(priority: Int = 0) -> Category { Category { path: "", priority } }

fn under(parent: CategoryId, priority: Int = 0) -> Category {
  Category { path: "", parent, priority }
}

// Returns each category's fate. One whose weight is 0 isn't a contender.
fn settle(categories: [Category], groups: [List<CategoryId>], weights: [Int]) -> List<Fate?> {
  var hierarchy = Hierarchy.new(), contenders = Map<CategoryId, Int>()
  for number, category in categories {
    id = hierarchy.add(Category { ..category, path: "c{number}" })
    if weights[id] > 0 { contenders[id] = weights[id] }
  }

  fates = Contests.new(hierarchy, groups).settle(contenders)
  List.filled_by(categories.size, id => fates.get(id))
}

test "priority decides, then weight, and then the order of declaration" {
  expect settle([top(), top(1)], [[0, 1]], [9, 1]) == [:outranked(1), :assigned]
  expect settle([top(), top()], [[0, 1]], [1, 2]) == [:outranked(1), :assigned]
  expect settle([top(), top()], [[1, 0]], [2, 2]) == [:assigned, :outranked(0)]
  expect settle([top(Int.min_value()), top(Int.max_value())], [[0, 1]], [1, 1])
    == [:outranked(1), :assigned]
}

test "a category without evidence defeats nothing" {
  expect settle([top(9), top()], [[0, 1]], [0, 1]) == [none, :assigned]
}

test "a category that lost in one group defeats nothing in another" {
  expect settle([top(), top(), top()], [[1, 2], [0, 1]], [3, 2, 1])
    == [:assigned, :outranked(0), :assigned]
}

test "a category whose parent lost defeats nothing, whatever its priority" {
  categories = [top(1), top(), under(0), under(1, 9)]
  expect settle(categories, [[2, 3], [0, 1]], [1, 1, 1, 1])
    == [:assigned, :outranked(0), :assigned, :parent_lost]
}

test "a contest can't decide the parent of one of its own members" {
  expect settle([top(), under(0)], [[0, 1]], [1, 1]) fails Circular { category: 1, group: 0 }

  // 3 would defeat 2, which lets 1 defeat 0, which takes 3 out of the running.
  categories = [top(0), top(1), top(2), under(0, 3)]
  expect settle(categories, [[0, 1], [1, 2], [2, 3]], [1, 1, 1, 1]) fails Circular {
    category: 3,
    group: 2,
  }
}
