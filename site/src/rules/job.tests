import ./host_list
import ./visitor_list

const two_zones = "Zone,Slot,Name,RX,TX\nCOAST,1,A,151\nCOAST,4,B,152\nFIRE,1,C,153"
const only_coast = "Zone,Slot,Name,RX,TX\nCOAST,1,A,151"
const no_zones = "A,151"
const host = "NEW,155"

// A job that has planned the host's channel for slot 2.
fn planned_for(zone: Choice) -> Job {
  after = listing.read(host).channels[0].channel
  Job { slot_count: 4, plan: Plan { zone, changes: [Change { slot: 2, before: none, after }] } }
}

fn outcome(job: Job, visitors: Str) -> Text {
  all = job.finished_zones(visitor_list.read(visitors), host_list.read(host)) else return "nothing"
  all
    .map(zone => {
      slots = zone.channels.map(
        it => "{it.number}{it.channel.name}{if it.channel.is_locked { "!" } else { "" }}"
      )
      "{zone.name}[{slots.join(" ")}]"
    })
    .join(" ")
}

test "changes are made in the zone that was picked, and nowhere once it has left the list" {
  job = planned_for(Choice { name: "Fire", how: :listed })
  expect outcome(job, two_zones) == "COAST[1A 4B] FIRE[1C 2NEW]"
  expect outcome(job, two_zones.replace("FIRE", "WILD")) == "nothing"
  expect outcome(job, only_coast) == "nothing"
  expect outcome(job, no_zones) == "[1A]"
}

test "a plan that names no zone holds unless the list has several" {
  job = planned_for(Choice {})
  expect outcome(job, no_zones) == "[1A 2NEW]"
  expect outcome(job, only_coast) == "COAST[1A 2NEW]"
  expect outcome(job, two_zones) == "nothing"
  expect job.plan.picking(Choice { name: "COAST", how: :listed }).changes == []
}

test "a lone zone's changes wait for it to be picked from several, and go to no other" {
  job = planned_for(Choice { name: "COAST" })
  expect outcome(job, only_coast.replace("COAST", "WILD")) == "WILD[1A]"
  expect outcome(job, two_zones) == "nothing"
  plan = job.plan.picking(Choice { name: "COAST", how: :listed })
  expect outcome(Job { ..job, plan }, two_zones) == "COAST[1A 2NEW 4B] FIRE[1C]"
}

test "a new zone needs room, until the list has it too" {
  job = planned_for(Choice { name: "OAK", how: :new })
  expect outcome(Job { ..job, zone_count: each(none, some(1), some(2)) }, two_zones) == "nothing"
  expect outcome(Job { ..job, zone_count: 3 }, two_zones) == "COAST[1A 4B] FIRE[1C] OAK[2NEW]"
  expect outcome(job, "{only_coast}\nOak,1,D,154") == "COAST[1A] Oak[1D 2NEW]"
}

test "another zone has to fit too, and its ticks count" {
  job = planned_for(Choice { name: "FIRE", how: :listed })
  expect outcome(Job { ..job, slot_count: 3 }, two_zones) == "nothing"
  expect outcome(Job { ..job, locked_names: ["b", "c"] }, "{two_zones}\nWILD,1,C,154")
    == "COAST[1A 4B!] FIRE[1C! 2NEW] WILD[1C!]"
}

test "a radio whose zones are all empty can be planned" {
  expect outcome(planned_for(Choice {}), "Zone,Slot,Name,RX,TX\nOAK,1") == "OAK[2NEW]"
}
