// Everything that designers have written. An edit that's refused leaves it as it was.
import server/store
import ./refusal { Refusal }
import ./words { Name, Value, Values }

pub const max_settings = 256

pub type Rulebook { pub readonly defaults: Values = Map() }

pub Rulebook is store.Row

pub fn Rulebook.new() -> Rulebook { Rulebook {} }

pub type Edit = put_setting(name: Name, value: Value) | remove_setting(name: Name)

pub fn Rulebook.apply(edit self, change: Edit) {
  claim if fails { identical(self, old self) }

  match change {
    :put_setting(name, value) => @put_setting(name, value)
    :remove_setting(name) => @remove_setting(name)
  }
}

// ## Settings

fn Rulebook.put_setting(edit self, name: Name, value: Value) {
  if @defaults.size >= max_settings and not @defaults.has(name) {
    fail Refusal.too_many("settings", max_settings)
  }

  @defaults[name] = value
}

fn Rulebook.remove_setting(edit self, name: Name) {
  if not @defaults.has(name) { fail Refusal.missing("setting", name) }
  @defaults.retain((other, _) => other != name)
}
