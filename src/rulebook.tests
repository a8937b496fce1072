import ./samples { motion_rules_json }

fn decode(text: Str) -> RuleSet { json.decode_strict<RuleSet>(text) }

expect decode("[]").is_empty()
expect decode(motion_rules_json)[1].from == :deadline("response")

// A request can't have a blank cite, but what an earlier build saved can.
expect Citation.of(" ") is not none

test "rules are refused if they'd leave anything to guess" {
  (part, mistake) = each(
    (`"name":"reply"`, `"name":"response"`),
    (`{"deadline":"response"}`, `{"deadline":"answer"}`),
    (`{"deadline":"response"}`, `{"deadline":"reply"}`),
    (`{"deadline":"response"}`, `{"met":"reply"}`),
    (`"from":"notice"`, `"from":{"met":"reply"}`),
    (`"from":"notice"`, `"from":{"deadline":"reply"}`),
    (`,"if_closed":"later"`, ""),
    (`"cite":"Local Rule 7(b)",`, ""),
    (`"days":14`, `"days":-14`),
    (`"days":14`, `"days":1001`),
  )
  expect decode(motion_rules_json.replace(part, mistake)) fails json.Error { .. }
}
