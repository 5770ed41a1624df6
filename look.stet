// The levels that packs show, and what a cue makes of them.

pub type PackId = u16

// A position in a pack's levels, counting from 0.
pub type Channel = u16

// From 0, which is off, to 255, which is full.
pub type Level = u8

// The level of every channel, for each of some packs.
pub type Look = Map<PackId, List<Level>>

// The channels to change, grouped by pack.
pub type Cue = Map<PackId, Map<Channel, Level>>

// Why a call was refused. Nothing was sent, and nothing has changed.
pub type Refusal =
  | unknown_pack(PackId)
  | unknown_channel(pack: PackId, channel: Channel)
  | out_of_batch_numbers

Refusal is Shown {
  fn text(self) -> Text {
    match self {
      :unknown_pack(pack) => "the rig has no pack {pack}"
      :unknown_channel(pack, channel) => "pack {pack} has no channel {channel}"
      :out_of_batch_numbers => "the highest batch number has been used"
    }
  }
}

// What a cue does to each pack that it names.
pub data Change {
  // The whole levels of the packs that take part, without the cue and with it.
  old_look: Look = Map(),
  new_look: Look = Map(),
  // The new levels of the packs that are aside, which are kept but not sent.
  aside_look: Look = Map(),
  // The packs that it leaves alone.
  unchanged: Set<PackId> = Set(),
}

// Every pack and channel that the cue names is there.
pub spec fn fits(cue: Cue, current: Look) -> Bool {
  every pack, settings in cue {
    current.get(pack) is some(levels) and every channel, _ in settings { channel < levels.size }
  }
}

// The channels in `settings` have those levels, and the others have what they had.
pub spec fn is_set(levels: [Level], earlier: [Level], settings: Map<Channel, Level>) -> Bool {
  levels.size == earlier.size
    and (every channel, level in settings { levels.get(channel) == level })
    and every at in 0..levels.size {
      levels[at] == earlier[at] or (Channel.of(at) is some(channel) and settings.has(channel))
    }
}

// These are the whole levels that the cue asks of a pack.
pub spec fn is_asked_for(levels: [Level], pack: PackId, cue: Cue, current: Look) -> Bool {
  cue.get(pack) is some(settings)
    and current.get(pack) is some(earlier)
    and is_set(levels, earlier, settings)
}

// The cue names this pack, and asks for just the levels that it has.
pub spec fn is_kept(pack: PackId, cue: Cue, current: Look) -> Bool {
  current.get(pack) is some(levels) and is_asked_for(levels, pack, cue, current)
}

// A pack in service is left alone if `may_leave_alone` says so, and the cue asks for just its
// levels in `current`.
pub fn plan(
  current: Look,
  cue: Cue,
  aside: Set<PackId>,
  may_leave_alone: pure fn(PackId) -> Bool,
) -> Change fails Refusal {
  claim succeeds == fits(cue, current)
  claim if fails Refusal.unknown_pack(pack) { cue.has(pack) and not current.has(pack) }
  claim if fails Refusal.unknown_channel(pack, channel) {
    cue.get(pack) is some(settings)
      and settings.has(channel)
      and current.get(pack) is some(levels)
      and channel >= levels.size
  }

  claim never fails Refusal.out_of_batch_numbers

  claim if succeeds {
    every pack: PackId {
      result.unchanged.has(pack)
        == (not aside.has(pack) and may_leave_alone(pack) and is_kept(pack, cue, current))
    }
  }

  claim if succeeds {
    every pack: PackId {
      takes_part = cue.has(pack) and not aside.has(pack) and not result.unchanged.has(pack)
      result.new_look.has(pack) == takes_part
        and result.old_look.has(pack) == takes_part
        and result.aside_look.has(pack) == (cue.has(pack) and aside.has(pack))
    }
  }

  claim if succeeds {
    every pack, levels in result.old_look { current.get(pack) == levels }
  }

  claim if succeeds {
    every pack, levels in result.new_look { is_asked_for(levels, pack, cue, current) }
  }

  claim if succeeds {
    every pack, levels in result.aside_look { is_asked_for(levels, pack, cue, current) }
  }

  var change = Change {}
  for pack, settings in cue {
    invariant every other: PackId {
      is_done = cue.has(other) and not _rest.has(other)
      takes_part = is_done and not aside.has(other) and not change.unchanged.has(other)
      change.new_look.has(other) == takes_part
        and change.old_look.has(other) == takes_part
        and change.aside_look.has(other) == (is_done and aside.has(other))
        and (is_done or not change.unchanged.has(other))
    }

    levels = current.get(pack) else fail :unknown_pack(pack)
    changed = with_settings(pack, levels, settings)
    if aside.has(pack) {
      change.aside_look[pack] = changed
    } else if may_leave_alone(pack) and changed == levels {
      change.unchanged.add(pack)
    } else {
      change.new_look[pack] = changed
      change.old_look[pack] = levels
    }
  }

  change
}

// Gives the packs in `changed` those levels.
pub fn update(edit current: Look, changed: Look) {
  claim every pack: PackId {
    current.get(pack) == if changed.has(pack) { changed.get(pack) } else { (old current).get(pack) }
  }

  for pack, levels in changed { current[pack] = levels }
}

// The whole levels of just these packs.
pub fn select(current: Look, packs: Set<PackId>) -> Look fails Refusal {
  claim succeeds == every pack in packs { current.has(pack) }
  claim if succeeds {
    every pack: PackId { result.has(pack) == packs.has(pack) }
  }

  claim if succeeds {
    every pack, levels in result { current.get(pack) == levels }
  }

  var selected: Look = Map()
  for pack in packs {
    selected[pack] = current.get(pack) else fail :unknown_pack(pack)
  }

  selected
}

fn with_settings(pack: PackId, levels: [Level], settings: Map<Channel, Level>) -> List<Level>
    fails Refusal {
  claim succeeds == every channel, _ in settings { channel < levels.size }
  claim if succeeds { is_set(result, levels, settings) }
  claim if succeeds { (result == levels) == is_set(levels, levels, settings) }

  var changed = copy levels
  for channel, level in settings {
    if channel >= changed.size { fail :unknown_channel(pack, channel) }
    changed[channel] = level
  }

  changed
}
