import json { RawJson }
import random
import ./model
import ./random_group
import ./report

// It reads the report as a buyer does, from its JSON.
test "a report warns of all the demand that's missing, and of no other" (seed: Int) {
  var rng = random.new(seed)
  for _ in 0..5 {
    var group = random_group.group(edit rng), proposed = random_group.proposal(edit rng)
    random_group.add_half_entered_items(edit rng, edit group, edit proposed)
    random_group.move_items(edit rng, edit group)

    sent = json.parse(report.answer_to(group, proposed).report.text())
    affected = sent.at("contracts").decode<Map<Text, RawJson>>().keys()
    expect sent.at("missing_demand").decode<model.Warnings>()
      == model.warnings(group, proposed, affected)
  }
}
