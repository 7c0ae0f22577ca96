// Why the hospitals' net changes add up to the group's.
part of costs

pub proof fn hospitals_make_up_the_group(contracts: [Repriced], hospital_count: Size) {
  require every repriced in contracts { repriced.is_for(hospital_count) }

  spec hospitals = range_list(0, hospital_count)
  claim hospitals.sum(hospital => change_cents_of(hospital, contracts))
    == contracts.sum(repriced => repriced.change_cents())

  prove every repriced in contracts {
    repriced.change_cents() == hospitals.sum(hospital => repriced.change_cents_of(hospital))
  } by {
    pricing.hospitals_make_up_a_bill(repriced.before)
    pricing.hospitals_make_up_a_bill(repriced.after)
  }

  sum_by_rows_or_columns(
    contracts,
    hospitals,
    (repriced, hospital) => repriced.change_cents_of(hospital),
    repriced => repriced.change_cents(),
    hospital => change_cents_of(hospital, contracts),
  )
}
