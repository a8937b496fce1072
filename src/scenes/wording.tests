// What a name, a cite or an authority may say.
import server/scenarios
import ../main { with_server }
import ./clients { ask, expect_no_news, is_error, join_every_team, ok, ok_for_both, ok_replaced }
import ./requests {
  extend, extend_for_all, move_hearing, publish, Rule, set_case, set_hearing, set_rules,
}
import ./setups { county_reply, county_response, file_in_the_county }

with scenarios

// ## Names

test "a new name can't end in a no-break space, but a request's other faults come first" {
  with_server(() => {
    file_in_the_county()
    expect ask(set_hearing("cv-4", "conference", "2027-05-03")) == ok
    join_every_team("cv-4", expected_messages: 3)
    for (request, code) in [
      (set_case("cv-4", "county", ["acme"], ["bolt", "dyne\u{a0}"]), "conflict"),
      (set_case("cv-4", "county", ["acme"], ["bolt", "cogs", "dyne\u{a0}"]), "bad_request"),
      (publish("cv-4", "43\u{a0}", "motion", "2027-03-01", by: "dyne"), "not_found"),
      (publish("cv-4", "43\u{a0}", "motion", "2027-03-01", by: "acme"), "bad_request"),
      (move_hearing("cv-4", "conference\u{a0}", "2027-05-03", "2027-05-10"), "not_found"),
      (set_hearing("cv-4", "conference\u{a0}", "2027-05-10"), "bad_request"),
    ] {
      expect is_error(ask(request), code)
    }

    expect_no_news()
  })
}

// ## Cites and authorities

fn rules_citing(cite: Str) -> Text {
  set_rules("county", "motion", [Rule { ..county_response, cite }, county_reply])
}

fn extension_by(authority: Str) -> Text {
  extend("cv-4", "40", "response", "bolt", "2027-03-30", authority)
}

test "a cite or an authority that says nothing is refused, as is a rule's name that ends in a space" {
  with_server(() => {
    file_in_the_county()
    expect ask(extension_by("Order, ECF 51")) == ok
    join_every_team("cv-4", expected_messages: 2)
    for cite in [" ", "\u{200b}", "§", "½", "Ⅶ"] {
      expect is_error(ask(rules_citing(cite)), "bad_request")
    }

    // JSON can also write a zero-width space as an escape.
    escaped = `{"op":"rules","court":"county","kind":"order","rules":[{"name":"response",`
      + `"cite":"\u200b","owed_by":"opponents","from":"notice",`
      + `"period":{"days":14,"unit":"calendar_days","direction":"after","if_closed":"later"}}]}`
    expect is_error(ask(escaped), "bad_request")

    with_a_space = [county_response, county_reply, Rule { ..county_reply, name: "copies\u{a0}" }]
    expect is_error(ask(set_rules("county", "motion", with_a_space)), "bad_request")
    expect ask(rules_citing("§ 7")) == ok_replaced
    expect is_error(ask(extension_by("\u{200b}")), "bad_request")
    expect ask(extension_by("命令")) == ok
    expect_no_news()
  })
}

table Mark       | text: Str {
  space          | " "
  no_break_space | "\u{a0}"
  control        | "\u{85}"
  zero_width     | "\u{200b}\u{feff}"
  direction      | "\u{202e}"
  accent         | "\u{301}"
  hangul_filler  | "\u{3164}"
  blank_braille  | "\u{2800}"
  punctuation    | "§¶-_.?"
  symbol         | "$⚖"
  private_use    | "\u{e000}"
}

table Writing  | text: Str {
  latin        | "R"
  digit        | "7"
  greek        | "λ"
  hebrew       | "צ"
  han          | "命"
  hangul       | "령"
  arabic_digit | "٧"
  adlam        | "\u{1e900}"
}

test "a cite or an authority is accepted just if there's a letter or a digit somewhere in it" (
  before: List<Mark>,
  writing: Writing?,
  after: List<Mark>,
) {
  set_time_limit(120s)
  (start, end) = (before.first_items(20), after.first_items(20))
  text =
    start.map(it => it.text).join("") + (writing?.text else "") + end.map(it => it.text).join("")
  with_server(() => {
    file_in_the_county()
    for (request, answer) in [
      (rules_citing(text), ok_replaced),
      (
        set_rules("county", "motion", [county_response, Rule { ..county_reply, cite: text }]),
        ok_replaced,
      ),
      (extension_by(text), ok),
      (extend_for_all("cv-4", "40", "response", "2027-03-30", text), ok_for_both),
    ] {
      reply = ask(request)
      expect if writing is none { is_error(reply, "bad_request") } else { reply == answer }
    }
  })
}
