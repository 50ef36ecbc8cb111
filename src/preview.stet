// Counts the players whose values would differ if a draft were published.
import ./changes
import ./player { Player, PlayerNumber }
import ./roster { Presence }
import ./rulebook { Rulebook }
import ./words { Name }

pub data Preview {
  players: Size = 0,
  affected: Size = 0,
  in_level: Size = 0,  // the affected players that a disruptive publish would wait for
  by_setting: Map<Name, Int> = Map(),
}

pub fn count(connected: [Presence], published: Rulebook, draft: Rulebook) -> Preview {
  claim result.is_count_of(by_player(connected).values(), published, draft)

  var counts = Preview {}
  groups = by_player(connected).values()
  for devices in groups { counts.add_player(devices, published, draft) }

  counts
}

// Each player counts once, however many devices they have.
fn by_player(connected: [Presence]) -> Map<PlayerNumber, List<Presence>> {
  claim every device in connected { result.has(device.player.number) }
  claim every number, devices in result {
    not devices.is_empty()
      and identical(devices, connected.filter(device => device.player.number == number))
  }

  connected.group_by(device => device.player.number)
}

// `players` has each player's devices.
pub spec fn Preview.is_count_of(
  self,
  players: [List<Presence>],
  published: Rulebook,
  draft: Rulebook,
) -> Bool {
  @players == players.size
    and @affected == players.count(devices => is_affected(devices, published, draft))
    and @in_level == players.count(devices => is_affected_in_level(devices, published, draft))
    and every setting: Name {
      @count_for(setting)
        == players.count(devices => sees_change(devices, setting, published, draft))
    }
}

spec fn Preview.count_for(self, setting: Name) -> Int { @by_setting.get(setting) else 0 }

spec fn sees_change(
  devices: [Presence],
  setting: Name,
  published: Rulebook,
  draft: Rulebook,
) -> Bool {
  any device in devices { differs(device.player, setting, published, draft) }
}

spec fn is_affected(devices: [Presence], published: Rulebook, draft: Rulebook) -> Bool {
  any setting: Name { sees_change(devices, setting, published, draft) }
}

// Whether one device is both affected and in a level.
spec fn is_affected_in_level(devices: [Presence], published: Rulebook, draft: Rulebook) -> Bool {
  any device in devices {
    device.is_in_level and any setting: Name { differs(device.player, setting, published, draft) }
  }
}

spec fn differs(player: Player, setting: Name, published: Rulebook, draft: Rulebook) -> Bool {
  published.value_of(player, setting) != draft.value_of(player, setting)
}

// Counts one player, who may be connected from several devices.
fn Preview.add_player(edit self, devices: [Presence], published: Rulebook, draft: Rulebook) {
  proved require every setting: Name { @count_for(setting) <= @players }
  claim @players == old @players + 1
  claim @affected == old @affected + if is_affected(devices, published, draft) { 1 } else { 0 }
  claim @in_level
    == old @in_level + if is_affected_in_level(devices, published, draft) { 1 } else { 0 }
  claim every setting: Name {
    @count_for(setting)
      == (old self).count_for(setting)
        + if sees_change(devices, setting, published, draft) { 1 } else { 0 }
  }

  var settings = Set<Name>(), would_wait = false
  for at, device in devices {
    invariant every setting: Name {
      settings.has(setting) == sees_change(devices[..at], setting, published, draft)
    }

    invariant would_wait == is_affected_in_level(devices[..at], published, draft)

    changed = changes.between(published.values_for(device.player), draft.values_for(device.player))
    prove every setting: Name {
      changed.has(setting) == differs(device.player, setting, published, draft)
    }

    settings.extend(changed.keys())
    if device.is_in_level and not changed.is_empty() { would_wait = true }
  }

  @players += 1
  if not settings.is_empty() { @affected += 1 }
  if would_wait { @in_level += 1 }
  for name in settings {
    invariant every setting: Name {
      @count_for(setting)
        == (old self).count_for(setting)
          + if settings.has(setting) and not _rest.has(setting) { 1 } else { 0 }
    }

    @by_setting.increment(name)
  }
}
