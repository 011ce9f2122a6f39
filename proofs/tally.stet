// Terms for the claims about a tally's counts.
part of tally

spec fn count_of(counts: Counts, fault: Fault) -> Count { counts.get(fault) else Count {} }

spec fn has_grown(before: Count, after: Count, times: Int, copies: Int) -> Bool {
  after.times == before.times + copies * times
    and after.traces == before.traces + if times > 0 { copies } else { 0 }
}

spec fn no_alignment() -> Alignment? { none }
