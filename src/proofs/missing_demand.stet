// Why a sweep's warnings, which are for more contracts than a step's, include the step's.
part of missing_demand

// Warnings that are enough for some contracts are enough for fewer, given the same figures.
pub proof fn fewer_contracts_need_no_more(
  missing: MissingDemand,
  state: State,
  hospitals: [Text],
  ours: Purchases,
  all_ids: [Text],
  theirs: Purchases,
  fewer_ids: [Text],
) {
  require missing.warns_of_all(state, hospitals, ours, all_ids)
  require every id in fewer_ids { all_ids.has(id) }
  require ours.needs.size == theirs.needs.size
  require every at, needs in ours.needs {
    every id: Text { needs.get(id) == theirs.needs[at].get(id) }
  }

  claim missing.warns_of_all(state, hospitals, theirs, fewer_ids)

  prove every item: Text {
    is_needed(item, state, ours) == is_needed(item, state, theirs)
  }

  prove every item: Text {
    if is_related(item, state, fewer_ids) { is_related(item, state, all_ids) }
  }

  prove every at: Int {
    every item: Text {
      has_figure(at, item, state, ours) == has_figure(at, item, state, theirs)
    }
  }

  prove every at: Int {
    needs_anything(at, state, ours) == needs_anything(at, state, theirs)
  }
}
