// Why pairing skipped steps with extra events loses none of them, and counts none twice.
part of right_report

pub proof fn pairing_is_faithful(listed: [Deviation], aligned: [Alignment?], costs: Costs) {
  require are_deviations_of(listed, aligned, costs)
  claim is_misplaced_when_both(listed, aligned) and counts_each_once(listed, aligned)

  prove every fault: Fault {
    times_listed(listed, fault) == times_in_all(aligned, fault)
      and traces_listed(listed, fault) == traces_with(aligned, fault)
  }

  prove every name: Text { are_totals_for(aligned, name) } by { totals_add_up(aligned, name) }
}

spec fn are_totals_for(aligned: [Alignment?], name: Text) -> Bool {
  misplaced = times_in_all(aligned, (:misplaced, name))
  traces_with(aligned, (:misplaced, name)) == aligned.count(one => has_both(moves_of(one), name))
    and times_in_all(aligned, (:skipped, name)) + misplaced
      == aligned.sum(one => skips_in(moves_of(one), name))
    and times_in_all(aligned, (:extra, name)) + misplaced
      == aligned.sum(one => extras_in(moves_of(one), name))
}

proof fn totals_add_up(aligned: [Alignment?], name: Text) {
  claim are_totals_for(aligned, name)

  if not aligned.is_empty() { totals_add_up(aligned[..aligned.size - 1], name) }
}
