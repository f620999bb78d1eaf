// Why a report that's built from the contests' results is right.

part of report

// Whether just the categories that have support have a fate, and each fate follows the rules.
spec fn are_right_fates(book: Rulebook, places: Places, fates: Fates) -> Bool {
  (every id: CategoryId { fates.has(id) == has_support(book, places, id) })
    and (every id, fate in fates {
      not is_vetoed(book, places, id)
        and is_weighed_right(book, places, id, fate)
        and (fate is :too_light(_)
          or book.contests.is_in_the_running(fates, id) == (fate != :parent_lost))
        and if fate is :outranked(winner) {
          fates.get(winner) == :assigned
            and book.contests.are_rivals(winner, id)
            and outranks(book, places, winner, id)
        }
    })
    and every a, first in fates {
      every b, second in fates {
        if book.contests.are_rivals(a, b) { first != :assigned or second != :assigned }
      }
    }
}

// Whether the fate says that the category is too light just if it is, and then has its minimum.
spec fn is_weighed_right(book: Rulebook, places: Places, id: CategoryId, fate: Fate) -> Bool {
  is_too_light(book, places, id) == (fate is :too_light(_))
    and if fate is :too_light(minimum) { minimum_of(book, id) == minimum }
}

spec fn tells_fate(book: Rulebook, reason: Reason, fate: Fate?) -> Bool {
  match reason {
    :outranked(path) => fate is some(:outranked(winner)) and is_named(book, winner, path)
    :too_light(_, _) => fate is some(:too_light(_))
    :parent_lost => fate == :parent_lost
    :vetoed(_) | :negated => fate is none
  }
}

proof fn tags_are_right(
  book: Rulebook,
  places: Places,
  fates: Fates,
  assigned: [CategoryId],
  report: Report,
) {
  require are_right_fates(book, places, fates), assigned.strictly_sorted((a, b) => a < b)
  require every id: CategoryId { assigned.has(id) == (fates.get(id) == :assigned) }
  require report.tags.size == assigned.size
  require every at, id in assigned { is_true_tag(book, places, report.tags[at], id) }
  claim every id: CategoryId { assigns(book, report, id) == (fates.get(id) == :assigned) }
  claim has_right_tags(book, places, report)
  claim meets_minimums(book, report)
  claim are_in_order(book, report.tags.map(tag => tag.category))

  prove every id: CategoryId { assigns(book, report, id) == assigned.has(id) }
  prove every id: CategoryId {
    assigns_parent(book, report, id) == book.contests.is_in_the_running(fates, id)
  }

  prove every id, fate in fates {
    if fate is :outranked(winner) { defeats(book, places, report, winner, id) }
  }
}

proof fn near_misses_are_right(
  book: Rulebook,
  places: Places,
  fates: Fates,
  missed: [CategoryId],
  report: Report,
) {
  require are_right_fates(book, places, fates), missed.strictly_sorted((a, b) => a < b)
  require every id: CategoryId { assigns(book, report, id) == (fates.get(id) == :assigned) }
  require every id: CategoryId {
    missed.has(id) == (comes_near(book, places, id) and fates.get(id) != :assigned)
  }

  require report.near_misses.size == missed.size
  require every at, id in missed {
    miss = report.near_misses[at]
    is_true_near_miss(book, places, miss, id) and tells_fate(book, miss.reason, fates.get(id))
  }

  claim has_right_near_misses(book, places, report)
  claim are_in_order(book, report.near_misses.map(miss => miss.category))

  prove every id: CategoryId { misses(book, report, id) == missed.has(id) }
  prove every id: CategoryId {
    assigns_parent(book, report, id) == book.contests.is_in_the_running(fates, id)
  }

  prove every at, id in missed {
    has_lost_as_told(book, places, report, report.near_misses[at], id)
  }
}
