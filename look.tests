const house: Look = Map.of_pairs([(1, [10, 20, 30]), (2, [40]), (3, [50, 60])])

fn one_setting(pack: PackId, channel: Channel, level: Level) -> Cue {
  Map.of_pairs([(pack, Map.of_pairs([(channel, level)]))])
}

test "a change has every channel of the cue's packs, and no other pack" {
  change = plan(house, one_setting(1, 2, 255), Set(), _ => false)
  expect change.old_look == Map.of_pairs([(1, [10, 20, 30])])
  expect change.new_look == Map.of_pairs([(1, [10, 20, 255])])
}

test "a pack that's named with no channels keeps its levels" {
  change = plan(house, Map.of_pairs([(3, Map())]), Set(), _ => false)
  expect change.new_look == Map.of_pairs([(3, [50, 60])])
}

test "a pack or a channel that isn't there is refused by name" {
  expect plan(house, one_setting(4, 0, 1), Set(), _ => false) fails :unknown_pack(4)
  expect plan(house, one_setting(2, 1, 1), Set(), _ => false) fails :unknown_channel(2, 1)
  expect "{Refusal.unknown_pack(4)}" == "the rig has no pack 4"
  expect "{Refusal.unknown_channel(2, 1)}" == "pack 2 has no channel 1"
}
