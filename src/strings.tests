import random
import ./models/projects { arm_name }
import ./models/stringer { Rounding, Stringer }

// Long branches side by side, whose chosen strings can push each other down in turn.
fn long_branches(edit rng: random.Rng) -> Map<Text, List<Text>> {
  var arms = Map<Text, List<Text>>()
  for arm in 0..4 + rng.below(7) {
    arms[arm_name(arm)] = []
    if arm > 0 {
      arms[arm_name(max(0, arm - 2 - rng.below(2)))].push(arm_name(arm))
    }
  }

  for at, arm in arms.keys() {
    if arms[arm].is_empty() or rng.below(4) == 0 { arms[arm].push("piece{at}") }
  }

  arms
}

// Returns a plan with no heights or strings, and a model that has them.
fn deep_mobile(edit rng: random.Rng) -> (Text, Stringer) {
  arms = long_branches(edit rng)
  clearance = 1 + rng.below(3)
  var text = "clearance: {clearance} mm\n"
  for arm, parts in arms {
    text.add("arm {arm}: {parts.join(", ")}\n")
    for piece in parts.filter(part => not arms.has(part)) { text.add("piece {piece}: 1 g, 1 mm\n") }
  }

  (text, Stringer(arms, clearance, edit rng))
}

// Returns the refusal, if there's one.
fn compare_with_model(text: Str, model: Stringer) -> Text? {
  worked_out = hang(plan.read(model.add_to(text))) catch NoStrings(reason) {
    expect model.refusal() == reason.explain()
    return reason.explain()
  }

  hanging = worked_out else panic("the plan asks for its strings")
  expect model.refusal() is none
  expect model.names().map(name => hanging.string_for(name).tied) == model.tied_lengths()
  none
}

test "a deep mobile gets the model's lengths, or its refusal" {
  set_time_limit(120s)
  var refusals = List<Text>()
  for seed in 0..1_500 {
    var rng = random.new(u64(seed))
    (text, model) = deep_mobile(edit rng)
    if compare_with_model(text, model) is some(refusal) { refusals.push(refusal) }
  }

  expect refusals.size < 1_100
  expect refusals.count(it => it.contains("hang clear")) > 300
  expect refusals.count(it => it.contains("max drop")) > 50
}

test "a deep mobile with a step gets the model's lengths, or its refusal" {
  set_time_limit(120s)
  var seen = List<Rounding>()
  for seed in 0..1_500 {
    var rng = random.new(u64(seed))
    (text, unrounded) = deep_mobile(edit rng)
    var model = unrounded
    model.choose_step(edit rng)
    _ = compare_with_model(text, model)
    seen.push(model.rounding())
  }

  for kind in Rounding.all { expect seen.count(it => it == kind) > 30 }
}
