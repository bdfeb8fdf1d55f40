// Which names may stand for a time zone, through the real main.
import json
import server/rules
import server/saved_state
import server/saved_state_disk
import server/scenarios { send_sigterm, start }
import ./helpers/desks { desk }
import ./helpers/messages { check, error_in, new_york, recorded, summary, utc, zones }
import ./helpers/operator { refusal_of, set_clock, with_server }
import ./helpers/policy_files { Policy, Terms, daily, policy_file }
import ./state { database }
import ./whereabouts { Whereabouts }

with scenarios

const at = "2027-03-01T09:00:00Z"
const refused_names: List<Text> = ["EST", "GMT", "Japan", "Factory"]

fn policies(zones_of_numbers: [Text] = ["America/New_York"]) -> Text {
  policy = Policy {
    zones_by_prefix: Map.of_pairs([("+1", zones_of_numbers)]),
    purposes: Map.of_pairs([("support", Terms { hours: daily("09:00", "20:00") })]),
  }

  policy_file([("acme", policy), ("globex", policy)])
}

test "a zone's name needs a slash, unless it's UTC" {
  with_server(policies(), () => {
    for name in refused_names {
      expect error_in(desk.send("1", zones([name], at))) == "malformed"
      expect json.parse(desk.send("1", zones([name], at))).at("detail").text()
        == `"action.zones": must each be UTC or have a /, as in America/New_York`
      expect error_in(desk.send("1", zones(["America/New_York", name], at))) == "malformed"
    }

    for id, name in ["UTC", "US/Eastern", "Etc/GMT+5"] {
      expect desk.send("{id}", zones([name], at)) == recorded
    }
  })
}

test "a policy with such a name stops the server" {
  with_server(policies(), () => {
    refusal = refusal_of(policies(["America/New_York", each(refused_names)]))
    expect refusal.contains("must each be UTC or have a /, as in America/New_York")
  })
}

// Saves a confirmed zone as an earlier build did, when any name in the database was accepted.
fn restart_with_saved_zone(name: Text) {
  send_sigterm()
  with saved_state.Store = saved_state_disk.open_in(database, "data") {
    database.change(rules.no_caller(), (saved, _) => {
      known = Whereabouts { zones: [name], is_confirmed: true }
      saved.edit_customer(("acme", "ann"), it => it.whereabouts.report(known, Moment.epoch()))
    })

    database.close()
  }

  start([])
}

test "a customer whose saved zone is now refused is blocked until it's replaced" {
  with_server(policies(), () => {
    restart_with_saved_zone("EST")
    set_clock(utc("2027-07-15T00:30"))  // It's 20:30 in New York, but 19:30 in EST.
    expect summary(desk.send("1", check(new_york))) == "zone_unknown, never"

    expect desk.send("2", zones(["America/New_York"], at)) == recorded
    expect summary(desk.send("3", check(new_york))) == "outside_hours, 07-15T13:00"
  })
}
