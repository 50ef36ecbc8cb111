// Counts the players whose values would differ if a draft were published.
import tasks
import ./changes
import ./refusal { Refusal }
import ./roster { Presence }
import ./rulebook { Rulebook }
import ./words { Name }

pub data Preview {
  players: Size = 0,
  affected: Size = 0,
  in_level: Size = 0,  // the affected players that a disruptive publish would wait for
  by_setting: Map<Name, Int> = Map(),
}

// Games go on being served meanwhile.
pub fn count(connected: [Presence], published: Rulebook, draft: Rulebook) -> Preview {
  var counts = Preview {}
  for _, devices in connected.group_by(device => device.player.number) {
    counts.add_player(devices, published, draft)
    if not tasks.yield_now() { fail Refusal.try_later }
  }

  counts
}

// Counts one player, who may be connected from several devices.
fn Preview.add_player(edit self, devices: [Presence], published: Rulebook, draft: Rulebook) {
  var settings = Set<Name>(), would_wait = false
  for device in devices {
    changed = changes.between(published.values_for(device.player), draft.values_for(device.player))
    settings.extend(changed.keys())
    if device.is_in_level and not changed.is_empty() { would_wait = true }
  }

  @players += 1
  if not settings.is_empty() { @affected += 1 }
  if would_wait { @in_level += 1 }
  for name in settings { @by_setting.increment(name) }
}
