// The levels that packs show, and what a cue makes of them.

pub type PackId = u16

// A position in a pack's levels, counting from 0.
pub type Channel = u16

// From 0, which is off, to 255, which is full.
pub type Level = u8

// The level of every channel, for each of some packs.
pub type Look = Map<PackId, List<Level>>

// The channels to change, grouped by pack.
pub type Cue = Map<PackId, Map<Channel, Level>>

// Why a cue was refused. Nothing was sent, and nothing has changed.
pub type Refusal =
  | unknown_pack(PackId)
  | unknown_channel(pack: PackId, channel: Channel)
  | out_of_batch_numbers

Refusal is Shown {
  fn text(self) -> Text {
    match self {
      :unknown_pack(pack) => "the rig has no pack {pack}"
      :unknown_channel(pack, channel) => "pack {pack} has no channel {channel}"
      :out_of_batch_numbers => "the highest batch number has been used"
    }
  }
}

// The whole levels of the packs that a cue names, without the cue and with it.
pub data Change { old_look: Look, new_look: Look }

pub fn plan(current: Look, cue: Cue) -> Change fails Refusal {
  var change = Change { old_look: Map(), new_look: Map() }
  for pack, settings in cue {
    levels = current.get(pack) else fail :unknown_pack(pack)
    change.new_look[pack] = with_settings(pack, levels, settings)
    change.old_look[pack] = levels
  }

  change
}

fn with_settings(pack: PackId, levels: [Level], settings: Map<Channel, Level>) -> List<Level>
    fails Refusal {
  var changed = copy levels
  for channel, level in settings {
    if channel >= changed.size { fail :unknown_channel(pack, channel) }
    changed[channel] = level
  }

  changed
}
