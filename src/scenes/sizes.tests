// Requests that are too large. test/largest.py sends the largest that aren't.
import time
import server/scenarios
import ../main { with_server }
import ../samples
import ./clients { ask, expect_no_news, is_error, join_every_team }
import ./requests { publish, Rule, set_calendar, set_case, set_rules }
import ./setups { county_reply, county_response, file_in_the_county }

with scenarios

test "a request that's just past a limit is refused, and says what the limit is" {
  copies = List.filled_by(31, i => Rule { ..county_reply, name: "reply {i}" })
  long_cite = Rule { ..county_response, cite: "c".repeat(1_001) }
  days = List.filled_by(501, i => time.Date.from_day_number(samples.day("2027-01-01") + i).text())
  others = List.filled_by(498, i => "party {i}")
  with_server(() => {
    file_in_the_county()
    join_every_team("cv-4", expected_messages: 2)
    for (request, limit) in [
      (set_rules("county", "motion", [county_response, county_reply] + copies), "32 rules"),
      (set_rules("county", "motion", [long_cite, county_reply]), "1000"),
      (set_calendar("county", days.map(it => it[..]), through: "2028-12-31"), "500 holidays"),
      (
        set_case("cv-4", "county", ["acme"], ["bolt", "cogs"], others.map(it => it[..])),
        "500 parties",
      ),
      (publish("cv-4", "43", "motion", "2027-03-01", text: "t".repeat(16_385)), "16384"),
    ] {
      reply = ask(request)
      expect is_error(reply, "bad_request") and reply.contains(limit)
    }

    expect_no_news()
  })
}
