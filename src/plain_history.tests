// What the model expects of the history and of going back, from README.md. Like the model, it calls
// none of the broker's code.
import random
import ./model { Model }

data PlainVersion {
  plain: Model,
  line: Text,  // in `history`, with T for the time
  is_disruptive: Bool,
  ended: List<Text>,  // the rules that it removed or restarted
}

// Every version, from the first.
pub type PlainHistory { versions: List<PlainVersion>, restoring: Int? = none }

// The first version is `model.opening`.
pub fn PlainHistory.new() -> PlainHistory {
  line = "version 1 by=ann at=T timing=immediate touched=a,b,c\n"
  PlainHistory {
    versions: [PlainVersion { plain: Model(), line, is_disruptive: false, ended: [] }],
  }
}

// Sometimes begins the draft with a restore. Returns its version, and the experiments that restart.
pub fn PlainHistory.begin_draft(
  edit self,
  edit plain: Model,
  edit rng: random.Rng,
) -> (Int, List<Text>)? {
  plain.begin_draft()
  @restoring = none
  if rng.below(4) != 0 { return none }

  // An experiment seldom carries on from long ago, so most go back only a little.
  reach = if rng.below(4) == 0 { 100 } else { 5 }
  version = @versions.size - rng.below(min(reach, @versions.size))
  @restoring = version
  ended = @versions[version..].flat_map(later => copy later.ended)
  (version, plain.restore(@versions[version - 1].plain, ended))
}

// Whether a plain `publish` of the draft is refused.
pub fn PlainHistory.needs_timing(self) -> Bool {
  @restoring is some(version) and @versions[version..].any(later => later.is_disruptive)
}

pub fn PlainHistory.note_publish(edit self, earlier: Model, plain: Model, is_disruptive: Bool) {
  timing = if is_disruptive { "disruptive" } else { "immediate" }
  touched = model.settings.filter(setting => plain.touches(earlier, setting)).join(",")
  var line = "version {@versions.size + 1} by=ann at=T timing={timing} touched={touched}"
  if @restoring is some(version) { line.add(" restores={version}") }
  line.add("\n")
  @versions.push(PlainVersion { plain, line, is_disruptive, ended: plain.ended_rules(earlier) })
}

// The lines of `history`, apart from the last.
pub fn PlainHistory.lines(self) -> Text {
  @versions.last_items(100).map(version => copy version.line).reversed().join("")
}
