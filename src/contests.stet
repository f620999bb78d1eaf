// Decides which categories weigh enough, and between those that were declared exclusive.

import graph { Graph }
import ./hierarchy { CategoryId, Hierarchy }

// Categories are decided in rounds. Rivals share a round, and a parent's round is earlier than its
// child's, so a category whose parent has lost can't defeat anything.
//
// `groups_of` has the exclusive groups that each category is in. `rounds` has a round for each
// category, and then one for each group.
pub type Contests {
  pub readonly hierarchy: Hierarchy,
  groups_of: List<List<Size>>,
  rounds: List<u32>,
}
  where groups_of.size == hierarchy.categories.size <= rounds.size,
    every id, category in hierarchy.categories {
      if category.parent is some(parent) { rounds[parent] < rounds[id] } else { true }
    },
    every id, groups in groups_of {
      every group in groups { rounds.get(groups_of.size + group) == rounds[id] }
    }

pub type Fate = assigned | too_light(minimum: u32) | outranked(CategoryId) | parent_lost

// Whether `category` is in the running would depend on a contest that it's part of, by way of its
// parent. `group` is the last group in that contest. Some documents would have no fair answer.
pub data Circular { category: CategoryId, group: Size }

pub fn Contests.new(take hierarchy: Hierarchy, groups: [List<CategoryId>]) -> Contests {
  claim if succeeds {
    result.hierarchy == old hierarchy and every a in 0..result.hierarchy.categories.size {
      every b in 0..result.hierarchy.categories.size {
        result.are_rivals(a, b)
          == (a != b and any group in groups { group.has(a) and group.has(b) })
      }
    }
  }

  count = hierarchy.categories.size
  groups_of = invert(groups, count)

  // A category depends on its parent, and it and its groups depend on each other.
  dependencies = Graph.filled_by(count + groups.size, (edit graph, node) => {
    if node < count {
      if hierarchy.categories[node].parent is some(parent) { graph.add(parent) }
      for group in groups_of[node] { graph.add(count + group) }
    } else {
      for member in groups[node - count] { graph.add(member) }
    }
  })

  rounds = dependencies.strongly_connected_components().labels
  for id, category in hierarchy.categories {
    if category.parent is some(parent) and rounds[parent] == rounds[id] {
      group = rounds[count..].find_last_where(round => round == rounds[id])
        else panic("parents alone form no cycle")

      fail Circular { category: id, group }
    }
  }

  Contests { hierarchy, groups_of, rounds }
}

// Returns the groups that each category is in.
fn invert(groups: [List<CategoryId>], count: Size) -> List<List<Size>> {
  claim result.size == count
  claim every id in 0..count {
    every group: Size {
      result[id].has(group) == (group < groups.size and groups[group].has(id))
    }
  }

  var groups_of = List.filled(count, List<Size>())
  for group, members in groups {
    for at, member in members {
      invariant every id in 0..count {
        every done: Size {
          groups_of[id].has(done)
            == ((done < group and groups[done].has(id))
              or (done == group and members[..at].has(id)))
        }
      }

      groups_of[member].push(group)
    }
  }

  groups_of
}

pub spec fn Contests.are_rivals(self, a: CategoryId, b: CategoryId) -> Bool {
  a != b
    and a < @groups_of.size
    and b < @groups_of.size
    and any group in @groups_of[a] { @groups_of[b].has(group) }
}

// Priority decides, then weight, and then which was declared first.
pub spec fn Contests.outranks(
  self,
  weights: Map<CategoryId, Int>,
  a: CategoryId,
  b: CategoryId,
) -> Bool {
  first = @hierarchy.categories.get(a)?.priority else 0
  second = @hierarchy.categories.get(b)?.priority else 0
  if first != second { return first > second }
  if weights.get(a) != weights.get(b) { return (weights.get(a) else 0) > (weights.get(b) else 0) }
  a < b
}

// Whether a category has no minimum, or weighs at least that much.
pub spec fn Contests.weighs_enough(self, id: CategoryId, weight: Int) -> Bool {
  if @hierarchy.categories.get(id)?.minimum is some(minimum) { weight >= minimum }
}

// Whether a category has no parent, or one that was assigned.
pub spec fn Contests.is_in_the_running(self, fates: Map<CategoryId, Fate>, id: CategoryId) -> Bool {
  if @hierarchy.categories.get(id)?.parent is some(parent) { fates.get(parent) == :assigned }
}

pub spec fn Contests.is_fair(
  self,
  weights: Map<CategoryId, Int>,
  fates: Map<CategoryId, Fate>,
  id: CategoryId,
  fate: Fate,
) -> Bool {
  weighs_enough = @weighs_enough(id, weights.get(id) else 0)
  match fate {
    :too_light(minimum) => not weighs_enough and @hierarchy.categories.get(id)?.minimum == minimum
    :assigned => weighs_enough and @is_in_the_running(fates, id)
    :parent_lost => weighs_enough and not @is_in_the_running(fates, id)
    :outranked(winner) => weighs_enough
      and @is_in_the_running(fates, id)
      and fates.get(winner) == :assigned
      and @are_rivals(winner, id)
      and @outranks(weights, winner, id)
  }
}

// Decides the fate of each contender, given the weight of its evidence.
pub fn Contests.settle(self, weights: Map<CategoryId, Int>) -> Map<CategoryId, Fate> {
  claim every id: CategoryId { result.has(id) == weights.has(id) }

  // A category only loses by being too light, with its parent, or to an assigned rival that
  // outranks it.
  claim every id, fate in result { @is_fair(weights, result, id, fate) }

  // Two rivals are never both assigned.
  claim every a, first in result {
    every b, second in result {
      if @are_rivals(a, b) { first != :assigned or second != :assigned }
    }
  }

  order = @in_order(weights)
  var fates = Map<CategoryId, Fate>(), winners = Map<Size, CategoryId>()
  for at, id in order {
    invariant every other: CategoryId { fates.has(other) == order[..at].has(other) }

    // No later decision makes an earlier one unfair.
    invariant every done, fate in fates { @is_fair(weights, fates, done, fate) }
    invariant every group, winner in winners {
      winner < @groups_of.size and fates.get(winner) == :assigned and @groups_of[winner].has(group)
    }

    invariant every done, fate in fates {
      done < @groups_of.size
        and if fate == :assigned {
          every group in @groups_of[done] { winners.get(group) == done }
        }
    }

    prove every done, _ in fates { @goes_before(weights, done, id) }

    // So none of this category's children has been decided, and any rival that has outranks it.
    prove every done, _ in fates {
      @hierarchy.categories[done].parent != id
        and if @are_rivals(done, id) { @outranks(weights, done, id) }
    }

    prove not fates.has(id)
    fate = @fate_of(id, weights[id], fates, winners)
    prove @is_fair(weights, fates, id, fate)
    spec earlier = fates
    if fate == :assigned { mark_winner(edit winners, @groups_of[id], id) }
    fates[id] = fate
    proof stays_fair(self, weights, earlier, fates, id)
  }

  fates
}

fn Contests.fate_of(
  self,
  id: CategoryId,
  weight: Int,
  fates: Map<CategoryId, Fate>,
  winners: Map<Size, CategoryId>,
) -> Fate {
  claim (result is :too_light(_)) == not @weighs_enough(id, weight)
  claim if result is :too_light(minimum) { @hierarchy.categories[id].minimum == minimum }
  claim (result == :parent_lost)
    == (@weighs_enough(id, weight) and not @is_in_the_running(fates, id))
  claim if result == :assigned {
    every group in @groups_of[id] { not winners.has(group) }
  }

  claim if result is :outranked(winner) {
    any group in @groups_of[id] { winners.get(group) == winner }
  }

  category = @hierarchy.categories[id]
  if category.minimum is some(minimum) and weight < minimum { return :too_light(minimum) }
  if category.parent is some(parent) and fates.get(parent) != :assigned { return :parent_lost }

  for group in @groups_of[id] {
    if winners.get(group) is some(winner) { return :outranked(winner) }
  }

  :assigned
}

fn mark_winner(edit winners: Map<Size, CategoryId>, groups: [Size], id: CategoryId) {
  claim every group: Size {
    winners.get(group) == if groups.has(group) { some(id) } else { (old winners).get(group) }
  }

  for group in groups { winners[group] = id }
}

spec fn Contests.goes_before(
  self,
  weights: Map<CategoryId, Int>,
  a: CategoryId,
  b: CategoryId,
) -> Bool {
  a < @groups_of.size
    and b < @groups_of.size
    and (@rounds[a] < @rounds[b] or (@rounds[a] == @rounds[b] and @outranks(weights, a, b)))
}

// Returns the contenders by round, and within a round from the strongest to the weakest.
fn Contests.in_order(self, weights: Map<CategoryId, Int>) -> List<CategoryId> {
  require every id, _ in weights { id < @hierarchy.categories.size }
  claim every id: CategoryId { result.has(id) == weights.has(id) }
  claim every j in 0..result.size {
    every i in 0..j { @goes_before(weights, result[i], result[j]) }
  }

  // The keys are i128s, since the lowest Int can't be negated.
  weights.keys().sorted_by(id => {
    (@rounds[id], -i128(@hierarchy.categories[id].priority), -i128(weights[id]), id)
  })
}

// Deciding a category changes nothing for those that aren't its children.
proof fn stays_fair(
  contests: Contests,
  weights: Map<CategoryId, Int>,
  earlier: Map<CategoryId, Fate>,
  later: Map<CategoryId, Fate>,
  id: CategoryId,
) {
  require not earlier.has(id)
  require every other: CategoryId { other == id or later.get(other) == earlier.get(other) }
  require every done, fate in earlier { contests.is_fair(weights, earlier, done, fate) }
  require every done, _ in earlier { contests.hierarchy.categories.get(done)?.parent != id }
  require later.get(id) is some(fate) and contests.is_fair(weights, earlier, id, fate)
  claim every done, fate in later { contests.is_fair(weights, later, done, fate) }
}
