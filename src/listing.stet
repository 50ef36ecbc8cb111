// Writes the lines that a designer is shown.
import time
import ./buckets { bucket_count, share_text }
import ./history { Publish }
import ./preview { Preview }
import ./release { Version }
import ./rule { Rule }
import ./rulebook { Rulebook }
import ./segment { Condition }
import ./words { Name, Values }

// Passes on the rules a line at a time, as the commands that define them.
pub fn write_rulebook<E>(book: Rulebook, write: fn(Str) fails E) fails E {
  for name, value in book.defaults { write("setting {name} {value}\n") }
  for name, segment in book.segments {
    write("segment {name} {segment.conditions.map(condition_word).join(" ")}\n")
  }

  for name, rule in book.rules {
    write("{rule_line(name, rule)}\n")
    pins = rule.pins()
    for number in pins.keys().sorted() { write("pin {name} {number} {pins[number]}\n") }
  }
}

pub fn of_preview(counts: Preview) -> Text {
  lines = counts.by_setting.map((name, players) => "changes {name} {players}\n").sorted().join("")
  "{lines}ok players={counts.players} affected={counts.affected} in_level={counts.in_level}\n"
}

pub fn of_restore(restarted: [Name]) -> Text {
  restarted.map(name => "restarts {name}\n").join("") + "ok\n"
}

pub fn of_history(versions: [(Version, Publish?)]) -> Text {
  var text = ""
  for (version, publish) in versions {
    text.add("version {version}")
    if publish is some(known) { text.add(" {publish_words(known)}") }
    text.add("\n")
  }

  text
}

fn publish_words(publish: Publish) -> Text {
  at = time.Timestamp.of(publish.at).format_fixed(0)
  touched = publish.touched.keys().sorted().join(",")
  var words = "by={publish.designer} at={at} timing={publish.timing.name} touched={touched}"
  if publish.restores is some(version) { words.add(" restores={version}") }
  words
}

fn condition_word(condition: Condition) -> Text {
  match condition.must_be {
    :one_of(choices) => "{condition.name}={choices.keys().join(",")}"
    :none_of(choices) => "{condition.name}!={choices.keys().join(",")}"
    :compare(comparison, bound) => "{condition.name}{comparison.symbol}{bound}"
  }
}

fn rule_line(name: Name, rule: Rule) -> Text {
  share = share_text(rule.share())
  match rule.kind {
    :rollout(rollout) if rollout.share == bucket_count =>
      "target {name} {rule.segment}{pairs(rollout.values)}"
    :rollout(rollout) => "rollout {name} {rule.segment} {share}{pairs(rollout.values)}"
    :experiment(experiment) => {
      arms = experiment.arms.map((arm, values) => "{arm}{pairs(values)}").join(" | ")
      "experiment {name} in {experiment.group} {rule.segment} {share} {arms}"
    }
  }
}

// Each pair has a space before it.
fn pairs(values: Values) -> Text { values.map((name, value) => " {name}={value}").join("") }
