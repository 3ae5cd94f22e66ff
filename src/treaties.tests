// Whole settlements through a surplus, from the text of the two files.

import ./input
import ./reinsurance/reinsurance { Losses, MissingSumInsured, Settlement, settle }
import ./report

const house = "house,maule,residential,100,60"
const shop = "shop,maule,commercial,400,200"
const mill = "mill,maule,industrial,2000,1000"
const m = "m,maule,other,1000,500"

const treaty = `{"name": "S", "cover": {"surplus": {"retention": 100, "layers": [`
  + `{"lines": 4, "placement": [{"reinsurer": "Andes Re", "share": 100}]},`
  + `{"lines": 5, "placement": [{"reinsurer": "Pacific Re", "share": 80}]}]}}}`

const second_treaty = `{"name": "T", "cover": {"surplus": {"retention": 200, "layers": [`
  + `{"lines": 3, "placement": [{"reinsurer": "Austral Re", "share": 100}]}]}}}`

const quota = `{"name": "Q", "cover": {"quota_share": {"cession": 50,`
  + `"placement": [{"reinsurer": "Austral Re", "share": 80}]}}}`

const per_risk = `{"name": "R", "cover": {"per_risk": [{"attachment": 300, "limit": 200,`
  + `"placement": [{"reinsurer": "Austral Re", "share": 100}]}]}}`

pub fn settled(rows: [Str], contracts: [Str]) -> Settlement {
  losses = input.read_losses("id,region,occupancy,sum_insured,loss\n" + rows.join("\n"))
  settle(losses, input.read_program(`{"contracts": [` + contracts.join(",") + "]}"))
}

pub fn shares(settlement: Settlement) -> Text {
  paid = settlement.reinsurers.map((name, account) => "{name} {account.recovery}")
  "{paid.join(", ")}, insurer {settlement.retained}"
}

// The rows of the sheet of cessions, below its header.
pub fn cessions(settlement: Settlement) -> List<Text> {
  lines = report.write(:cessions, Losses([]), settlement).split('\n').map(line => Text(line))
  expect lines[0] == "contract,layer,id,sum_insured,ceded,subject_loss,layer_loss,recovery"
  expect lines.last() == ""
  lines[1..lines.size - 1]
}

// The contract with one more term, which goes before the term called `next`.
pub fn adding(contract: Str, term: Str, next: Str) -> Text {
  contract.replace(next, "{term}, {next}")
}

fn excluding(contract: Str, id: Str) -> Text {
  adding(contract, `"scope": {"excluded_buildings": ["?"]}`.replace("?", id), `"cover"`)
}

test "a surplus takes a different percentage of each building" {
  settlement = settled([house, shop, mill], [treaty])
  expect shares(settlement) == "Andes Re 350, Pacific Re 200, insurer 710"
  expect settlement.contracts[0].layers.map(payout => payout.unplaced) == [0, 50]
  expect settlement.retained_by_building == [60, 50, 600]
  expect cessions(settlement) == [
    "S,1,shop,400,300,200,150,150", "S,1,mill,2000,400,1000,200,200",
    "S,2,mill,2000,500,1000,250,200",
  ]
}

test "the buildings share a layer's event limit" {
  settlement = settled([house, shop, mill], [adding(treaty, `"event_limit": 100`, `"lines": 4`)])
  expect shares(settlement) == "Andes Re 100, Pacific Re 200, insurer 960"
  expect cessions(settlement) == [
    "S,1,shop,400,300,200,150,43", "S,1,mill,2000,400,1000,200,57",
    "S,2,mill,2000,500,1000,250,200",
  ]
}

test "an occupancy can have its own retention" {
  terms = adding(treaty, `"retention_by_occupancy": {"industrial": 50}`, `"layers"`)
  settlement = settled([house, shop, mill], [terms])
  expect shares(settlement) == "Andes Re 250, Pacific Re 100, insurer 910"
  expect cessions(settlement) == [
    "S,1,shop,400,300,200,150,150", "S,1,mill,2000,200,1000,100,100",
    "S,2,mill,2000,250,1000,125,100",
  ]
}

test "what's above the sum insured stays with the insurer, as does a fraction of a peso" {
  rows = [
    "a,maule,other,400,500", "b,maule,other,300,100", "c,maule,other,300,100", "d,maule,other,0,10",
  ]
  settlement = settled(rows, [treaty])
  expect shares(settlement) == "Andes Re 432, Pacific Re 0, insurer 278"
  expect cessions(settlement)
    == ["S,1,a,400,300,500,300,300", "S,1,b,300,200,100,66,66", "S,1,c,300,200,100,66,66"]
}

test "an earlier quota share takes its placed part off the sum insured" {
  settlement = settled([m], [quota, treaty])
  expect shares(settlement) == "Austral Re 200, Andes Re 200, Pacific Re 40, insurer 60"
  expect cessions(settlement) == ["S,1,m,600,400,300,200,200", "S,2,m,600,100,300,50,40"]
}

test "the quota share's event limit changes the loss that's left, and not the sum insured" {
  settlement = settled([m], [adding(quota, `"event_limit": 100`, `"cession"`), treaty])
  expect shares(settlement) == "Austral Re 80, Andes Re 280, Pacific Re 56, insurer 84"
  expect cessions(settlement) == ["S,1,m,600,400,420,280,280", "S,2,m,600,100,420,70,56"]
}

test "an earlier contract takes nothing off a building outside its scope" {
  settlement = settled([m], [excluding(quota, "m"), treaty])
  expect shares(settlement) == "Austral Re 0, Andes Re 200, Pacific Re 200, insurer 100"
}

test "an earlier per-risk or catastrophe contract takes nothing off the sum insured" {
  settlement = settled([m], [per_risk.replace("per_risk", each("per_risk", "catastrophe")), treaty])
  expect shares(settlement) == "Austral Re 200, Andes Re 120, Pacific Re 120, insurer 60"
  expect cessions(settlement) == ["S,1,m,1000,400,300,120,120", "S,2,m,1000,500,300,150,120"]
}

test "a second surplus sees the sum insured that the first one left" {
  settlement = settled([mill], [treaty, second_treaty])
  expect shares(settlement) == "Andes Re 200, Pacific Re 200, Austral Re 300, insurer 300"
  expect cessions(settlement) == [
    "S,1,mill,2000,400,1000,200,200", "S,2,mill,2000,500,1000,250,200",
    "T,1,mill,1200,600,600,300,300",
  ]
}

test "a surplus needs the sum insured of just the damaged buildings in its scope" {
  rows = [house, shop, "mill,maule,industrial,,1000"]
  expect settled(rows, [treaty]) fails MissingSumInsured { contract: "S", building: "mill" }
  expect shares(settled(rows, [excluding(treaty, "mill")]))
    == "Andes Re 150, Pacific Re 0, insurer 1110"
  expect shares(settled([house, shop, "mill,maule,industrial,,0"], [treaty]))
    == "Andes Re 150, Pacific Re 0, insurer 110"
}

test "the refusal names the first contract that lacks a sum insured, and its first building" {
  rows = ["a,maule,other,,1", "c,maule,other,,1", "b,maule,other,,1"]
  expect settled(rows, [quota, excluding(second_treaty, "a"), treaty]) fails MissingSumInsured {
    contract: "T",
    building: "c",
  }
}

test "a sum insured is needed even if an earlier contract paid the whole loss" {
  everything = per_risk.replace("300", "0")
  expect settled(["a,maule,other,,50"], [everything]).retained == 0
  expect settled(["a,maule,other,,50"], [everything, treaty]) fails MissingSumInsured {
    contract: "S",
    building: "a",
  }
}

test "the sheet of cessions has a row wherever a layer has a loss, even if nothing is recovered" {
  expect cessions(settled([shop], [adding(treaty, `"event_limit": 0`, `"lines": 4`)]))
    == ["S,1,shop,400,300,200,150,0"]
  expect cessions(settled([house, "shed,maule,other,400,1"], [treaty])) == []
  expect cessions(settled([mill], [quota, per_risk])) == []
}

test "neither name in the sheet of cessions can shift its columns, run, or change as a number" {
  (typed, row) = each(
    ("=1+1", `"'=1+1","1","'=1+1","400","300","200","150","150"`),
    ("007", `"'007","1","'007","400","300","200","150","150"`),
    ("a,b", `"a,b",1,"a,b",400,300,200,150,150`),
  )
  name = "\"{typed}\""
  expect cessions(settled([shop.replace("shop", name)], [treaty.replace(`"S"`, name)])) == [row]
}

test "the statement and the JSON show a surplus's layers as they would any others" {
  layers = `{"name": "S", "cover": {"per_risk": [`
    + `{"attachment": 0, "limit": 200, "placement": [{"reinsurer": "Andes Re", "share": 100}]},`
    + `{"attachment": 200, "limit": 250, "placement": [{"reinsurer": "Pacific Re", "share": 80}]}]}}`
  format = each(report.Format.statement, report.Format.json)
  expect report.write(format, Losses([]), settled([mill], [treaty]))
    == report.write(format, Losses([]), settled([mill], [layers]))
}
