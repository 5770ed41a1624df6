// What the rig knows of the levels that each pack shows.

import ./batch { Outcome }
import ./look { PackId }

// A settled pack last confirmed the very levels that the rig holds for it. One is in doubt while
// its latest outcome is uncertain. One that no batch has named yet may show anything too.
pub type Standing = never_named | settled | in_doubt

// This isn't a Map, so that listing the packs in doubt doesn't take a look at all the others.
pub type Standings {
  ever_confirmed: Set<PackId> = Set(),
  pub readonly in_doubt: Set<PackId> = Set(),
}

pub fn Standings.new() -> Standings { Standings {} }

pub fn Standings.of(self, pack: PackId) -> Standing {
  if @in_doubt.has(pack) { return :in_doubt }
  if @ever_confirmed.has(pack) { :settled } else { :never_named }
}

// A batch has named this pack, and it has either confirmed the rig's levels or not.
pub fn Standings.record(edit self, pack: PackId, is_confirmed: Bool) {
  claim @of(pack) == if is_confirmed { :settled } else { :in_doubt }
  claim every other: PackId { other == pack or @of(other) == (old self).of(other) }

  if is_confirmed {
    @ever_confirmed.add(pack)
    @in_doubt.swap_remove(pack)
  } else {
    @in_doubt.add(pack)
  }
}

// A pack that the cue left alone keeps its standing.
pub fn Standings.record_cue(edit self, outcomes: Map<PackId, Outcome>) {
  claim every pack: PackId {
    @of(pack) == match outcomes.get(pack) {
      some(:committed | :rolled_back) => :settled
      some(:uncertain) => :in_doubt
      some(:unchanged) | none => (old self).of(pack)
    }
  }

  for pack, outcome in outcomes {
    if outcome is not :unchanged { @record(pack, is_confirmed: outcome is not :uncertain) }
  }
}
