// Counts the prepare deadlines that each pack misses in a row, to find the ones to set aside.

import ./batch { Outcome, Report }
import ./look { PackId }

pub type MissLimit = u8 where it >= 1

// Nothing is counted without a limit, since setting one starts every count again.
pub type Misses { pub readonly limit: MissLimit? = none, counts: Map<PackId, u8> = Map() }

pub fn Misses.new(limit: MissLimit?) -> Misses { Misses { limit } }

pub fn Misses.count(self, pack: PackId) -> Int { @counts.get(pack) else 0 }

pub fn Misses.forget(edit self, pack: PackId) { @counts.swap_remove(pack) }

pub spec fn has_missed(report: Report, pack: PackId) -> Bool {
  report.decision is :aborted(missed) and missed.has(pack)
}

pub spec fn has_met(report: Report, pack: PackId) -> Bool {
  report.outcomes.has(pack)
    and report.outcomes.get(pack) != Outcome.unchanged
    and not report.skipped.has(pack)
    and not has_missed(report, pack)
}

// Counts one cue, and returns the packs that have reached the limit. Their counts are dropped,
// since they only come back by a catch-up, which would zero them.
pub fn Misses.record(edit self, report: Report) -> Set<PackId> {
  spec is_counted = any pack, _ in report.outcomes { has_met(report, pack) }

  claim @limit == old @limit
  claim every pack: PackId {
    earlier = (old self).count(pack)
    if @limit is some(limit) and is_counted and has_missed(report, pack) {
      result.has(pack) == (earlier + 1 >= limit)
        and @count(pack) == if result.has(pack) { 0 } else { earlier + 1 }
    } else {
      not result.has(pack)
        and @count(pack) == if @limit is not none and has_met(report, pack) { 0 } else { earlier }
    }
  }

  limit = @limit else return Set()
  missed: Set<PackId> = if report.decision is :aborted(packs) { packs } else { Set() }

  var has_any_met = false
  for pack, outcome in report.outcomes {
    invariant if has_any_met { is_counted }
    invariant every other: PackId {
      @count(other)
        == if has_met(report, other) and not _rest.has(other) { 0 } else { (old self).count(other) }
    }

    if outcome is :unchanged or report.skipped.has(pack) or missed.has(pack) { continue }
    has_any_met = true
    @forget(pack)
  }

  // If no pack answered, it may be the console's own cable that's out.
  if not has_any_met { return Set() }

  var reached = Set<PackId>()
  spec before = self
  for pack in missed {
    invariant every other: PackId {
      if missed.has(other) and not _rest.has(other) {
        reached.has(other) == (before.count(other) + 1 >= limit)
          and @count(other) == if reached.has(other) { 0 } else { before.count(other) + 1 }
      } else {
        not reached.has(other) and @count(other) == before.count(other)
      }
    }

    count = @count(pack) + 1
    if count < limit {
      @counts[pack] = u8(count)
    } else {
      reached.add(pack)
      @forget(pack)
    }
  }

  reached
}
