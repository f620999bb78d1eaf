// The tree of categories, and how evidence and vetoes travel through it.

// A category is known by its position in the hierarchy.
pub type CategoryId = Size

// `path` is the names from the top down, as in "billing/refund". `minimum` is the least weight that
// it can be assigned with.
pub data Category {
  path: Text,
  parent: CategoryId? = none,
  priority: Int = 0,
  minimum: u32? = none,
}

pub type Hierarchy {
  pub readonly categories: List<Category> = [],
  ids: Map<Text, CategoryId> = Map(),
}
  // Parents come first, so there are no cycles.
  claim every id, category in @categories {
    if category.parent is some(parent) { parent < id }
  }

  // No two categories have the same path, so a report can name one by it.
  claim every id, category in @categories { @ids.get(category.path) == id }
  claim every path, id in @ids { id < @categories.size and @categories[id].path == path }

// What one matching rule adds to its category.
pub data Support { category: CategoryId, weight: u32 }

// Whether a category is `top`, or is anywhere below it.
pub spec fn Hierarchy.is_within(self, id: CategoryId, top: CategoryId) -> Bool {
  claim if result { top <= id }
  decreases id

  id == top
    or (@categories.get(id)?.parent is some(parent) and parent < id and @is_within(parent, top))
}

pub spec fn Hierarchy.is_blocked(self, id: CategoryId, vetoed: Set<CategoryId>) -> Bool {
  any top in vetoed { @is_within(id, top) }
}

pub spec fn Hierarchy.counts_for(
  self,
  support: Support,
  id: CategoryId,
  vetoed: Set<CategoryId>,
) -> Bool {
  @is_within(support.category, id) and not @is_blocked(support.category, vetoed)
}

pub fn Hierarchy.new() -> Hierarchy { Hierarchy {} }

pub fn Hierarchy.add(edit self, take category: Category) -> CategoryId {
  require if category.parent is some(parent) { parent < @categories.size }
  require @id_of(category.path) is none

  @ids[category.path] = @categories.size
  @categories.push(category)
  @categories.size - 1
}

pub fn Hierarchy.id_of(self, path: Str) -> CategoryId? {
  claim every id: CategoryId {
    (result == id) == (id < @categories.size and @categories[id].path == path)
  }

  @ids.get(path)
}

// Returns a category, then its parent, and so on up to the top.
pub fn Hierarchy.lineage(self, id: CategoryId) -> List<CategoryId> {
  claim every top: CategoryId {
    result.count_of(top) == if @is_within(id, top) { 1 } else { 0 }
  }

  var lineage: List<CategoryId> = [id], at = id
  while @categories[at].parent is some(parent) {
    invariant every top: CategoryId {
      if top < at { @is_within(id, top) == @is_within(at, top) }
    }

    invariant every top: CategoryId {
      lineage.count_of(top) == if top >= at and @is_within(id, top) { 1 } else { 0 }
    }

    decreases at

    lineage.push(parent)
    at = parent
  }

  lineage
}

// Returns the categories that evidence for this one counts for, or none of them if a veto blocks
// it.
pub fn Hierarchy.credited(self, id: CategoryId, vetoed: Set<CategoryId>) -> List<CategoryId> {
  claim result.is_empty() == @is_blocked(id, vetoed)
  claim every top: CategoryId {
    result.count_of(top) == if @is_within(id, top) and not @is_blocked(id, vetoed) { 1 } else { 0 }
  }

  lineage = @lineage(id)
  if lineage.any(above => vetoed.has(above)) { [] } else { lineage }
}

// Returns the contenders, which are the categories that have evidence and aren't blocked by a veto,
// each with the weight of its evidence.
pub fn Hierarchy.weigh(self, supports: [Support], vetoed: Set<CategoryId>) -> Map<CategoryId, Int> {
  claim every id: CategoryId {
    result.has(id) == any support in supports { @counts_for(support, id, vetoed) }
  }

  claim every id: CategoryId { (result.get(id) else 0) == @weight_of(id, supports, vetoed) }

  // Nothing at or below a veto is a contender, whatever evidence it has.
  claim every id, _ in result { not @is_blocked(id, vetoed) }

  var weights = Map<CategoryId, Int>()
  for at, support in supports {
    invariant every id: CategoryId {
      weights.has(id) == any done in supports[..at] { @counts_for(done, id, vetoed) }
    }

    add_to_each(edit weights, @credited(support.category, vetoed), support.weight)
  }

  weights
}

pub spec fn Hierarchy.weight_of(
  self,
  id: CategoryId,
  supports: [Support],
  vetoed: Set<CategoryId>,
) -> Int {
  supports.sum(support => if @counts_for(support, id, vetoed) { Int(support.weight) } else { 0 })
}

fn add_to_each(edit weights: Map<CategoryId, Int>, ids: [CategoryId], weight: u32) {
  claim every id: CategoryId {
    weights.has(id) == ((old weights).has(id) or ids.has(id))
      and (weights.get(id) else 0) == ((old weights).get(id) else 0) + ids.count_of(id) * weight
  }

  for at, next in ids {
    invariant every id: CategoryId {
      weights.has(id) == ((old weights).has(id) or ids[..at].has(id))
        and (weights.get(id) else 0)
          == ((old weights).get(id) else 0) + ids[..at].count_of(id) * weight
    }

    weights.get_or_insert(next, 0) += weight
  }
}

proof fn within_is_transitive(
  hierarchy: Hierarchy,
  low: CategoryId,
  middle: CategoryId,
  top: CategoryId,
) {
  about hierarchy.is_within(low, middle), hierarchy.is_within(middle, top)
  claim if hierarchy.is_within(low, middle) and hierarchy.is_within(middle, top) {
    hierarchy.is_within(low, top)
  }
}
