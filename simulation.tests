// Runs shows of several cues on slow and silent packs, and watches the stage the whole time.

import sim
import tasks
import ./batch { Outcome, Report }
import ./dimmer { Rig }
import ./helpers { dark, new_rig, set }
import ./link { Link, Step }
import ./look { Level, PackId }
import ./theater { FakeLink, FakeTheater, Pack, Theater, idle_for }

with Theater = FakeTheater(), Link = FakeLink {}

const ids: List<PackId> = [0, 1, 2]

// A slow pack misses the prepare deadline but meets the other, and a very slow one misses both.
type Health = healthy | slow | very_slow | mute | unplugged | deaf_to(Step)
data Role { is_in_cue: Bool = true, health: Health = :healthy }
data Scene { roles: [Role; 3], cancel_after_ms: u8? = none }
type Scenes = List<Scene> where it.size <= 5

fn set_health(id: PackId, health: Health) {
  var pack = Pack { ..Theater.pack(id), latency: 1ms, is_mute: false, deaf_to: [] }
  match health {
    :healthy => {}
    :slow => pack.latency = 30ms
    :very_slow => pack.latency = 120ms
    :mute => pack.is_mute = true
    :unplugged => pack.deaf_to = Step.all
    :deaf_to(step) => pack.deaf_to = [step]
  }

  Theater.install(id, pack)
}

// Each cue sets one channel to its own batch's number, so a pack's levels tell whether they're new.
fn shows_new_levels(pack: Pack) -> Bool { pack.levels.any(level => level == pack.batch) }

// Two packs that have both carried out the end of a batch never disagree about it.
fn is_all_or_none() -> Bool {
  ended = ids.map(id => Theater.pack(id)).filter(pack => pack.step is not :prepare)
  ended.all(a => ended.all(b => {
    a.batch != b.batch or shows_new_levels(a) == shows_new_levels(b)
  }))
}

fn play_watched(scenes: [Scene]) -> List<Report> {
  var rig = new_rig(Map.of(ids, id => (id, Pack { ..dark, is_eager: id != 1 })))
  always(is_all_or_none, () => play_against_model(edit rig, scenes))
}

// Checks each report against the stage and a plain model of the levels.
fn play_against_model(edit rig: Rig, scenes: [Scene]) -> List<Report> {
  var model: List<List<Level>> = [[0, 0], [0, 0], [0, 0]], reports = List<Report>()
  for index, scene in scenes {
    for id in ids { set_health(id, scene.roles[id].health) }
    named = ids.filter(id => scene.roles[id].is_in_cue)
    (channel, level) = (u16(index % 2), Level(index + 1))
    allowed = if scene.cancel_after_ms is some(ms) { 1ms * ms } else { 1h }
    report = tasks.limit_waits(allowed, () => rig.run(set(named, channel, level)))

    is_committed = report.decision is :committed
    if is_committed {
      for id in named { model[id][channel] = level }
    }

    expect report.batch == index + 1 and report.outcomes.keys() == named
    expect rig.look().values() == model

    for id, outcome in report.outcomes {
      if scene.roles[id].health is :mute | :unplugged {
        expect outcome == :uncertain and not is_committed
      }

      if outcome is not :uncertain {
        expect (outcome is :committed) == is_committed and Theater.pack(id).levels == model[id]
      }
    }

    reports.push(report)
  }

  // What's still on its way mustn't disturb a pack whose last outcome was confirmed.
  idle_for(500ms)
  for id in ids {
    outcome = reports.filter_map(report => report.outcomes.get(id)).last() else Outcome.uncertain
    if outcome is not :uncertain { expect Theater.pack(id).levels == model[id] }
  }

  reports
}

test "on a sound network, the packs' health decides each report exactly" (roles: [Role; 3]) {
  sim.set_max_delay(0ms)
  report = play_watched([Scene { roles }])[0]

  named = ids.filter(id => roles[id].is_in_cue)
  late = named.filter(id => roles[id].health is not :healthy | :deaf_to(:commit | :roll_back))
  expect report.decision == if late.is_empty() { :committed } else { :aborted(Set.of(late)) }

  ending: Step = if late.is_empty() { :commit } else { :roll_back }
  for id, outcome in report.outcomes {
    health = roles[id].health
    is_silent = health is :very_slow | :mute | :unplugged or health == :deaf_to(ending)
    expect (outcome is :uncertain) == is_silent
  }
}

test "any show on a rough network is all or none at every step" (scenes: Scenes) {
  Theater.roughen()
  _ = play_watched(scenes)
}

test "whatever fails around a slow or silent pack, it's all or none at every step" {
  set_time_limit(120s)
  trouble = Role { health: each(Health.slow, :very_slow, :mute, :unplugged, :deaf_to(:commit)) }
  calm = Scene { roles: [Role {}; 3] }
  scenes = [calm, Scene { roles: [Role {}, Role {}, trouble] }, calm]
  _ = simulate(() => play_watched(scenes))
}
