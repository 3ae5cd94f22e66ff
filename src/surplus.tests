// Whole settlements through a surplus, from the text of the two files.

import ./helpers {
  catastrophe, cessions, layer, per_risk, quota_share, scoped, settled, shares, surplus,
  surplus_layer,
}
import ./reinsurance/reinsurance { Losses, MissingSumInsured }
import ./report

const house = "house,maule,residential,100,60"
const shop = "shop,maule,commercial,400,200"
const mill = "mill,maule,industrial,2000,1000"
const m = "m,maule,other,1000,500"

fn two_layers(name: Str = "S", first_event_limit: Int? = none, by_occupancy: Text? = none) -> Text {
  layers = [
    surplus_layer(lines: 4, reinsurer: "Andes Re", event_limit: first_event_limit),
    surplus_layer(lines: 5, reinsurer: "Pacific Re", placed: 80),
  ]
  surplus(name, retention: 100, layers: layers, by_occupancy: by_occupancy)
}

const treaty = two_layers()

const second_treaty =
  surplus("T", retention: 200, layers: [surplus_layer(lines: 3, reinsurer: "Austral Re")])

fn half(event_limit: Int? = none) -> Text {
  quota_share("Q", cession: 50, reinsurer: "Austral Re", placed: 80, event_limit: event_limit)
}

const above_300 = layer(attachment: 300, limit: 200, reinsurer: "Austral Re")

test "a surplus takes a different percentage of each building" {
  settlement = settled([house, shop, mill], [treaty])
  expect shares(settlement) == "Andes Re 350, Pacific Re 200, insurer 710"
  expect settlement.contracts[0].layers.map(payout => payout.unplaced) == [0, 50]
  expect settlement.retained_by_building == [60, 50, 600]
  expect cessions(settlement) == [
    "S,1,shop,400,300,200,150,150", "S,1,mill,2000,400,1000,200,200",
    "S,2,mill,2000,500,1000,250,200",
  ]
}

test "the buildings share a layer's event limit" {
  settlement = settled([house, shop, mill], [two_layers(first_event_limit: 100)])
  expect shares(settlement) == "Andes Re 100, Pacific Re 200, insurer 960"
  expect cessions(settlement) == [
    "S,1,shop,400,300,200,150,43", "S,1,mill,2000,400,1000,200,57",
    "S,2,mill,2000,500,1000,250,200",
  ]
}

test "an occupancy can have its own retention" {
  terms = two_layers(by_occupancy: `{"industrial": 50}`)
  settlement = settled([house, shop, mill], [terms])
  expect shares(settlement) == "Andes Re 250, Pacific Re 100, insurer 910"
  expect cessions(settlement) == [
    "S,1,shop,400,300,200,150,150", "S,1,mill,2000,200,1000,100,100",
    "S,2,mill,2000,250,1000,125,100",
  ]
}

test "what's above the sum insured stays with the insurer, as does a fraction of a peso" {
  rows = [
    "a,maule,other,400,500", "b,maule,other,300,100", "c,maule,other,300,100", "d,maule,other,0,10",
  ]
  settlement = settled(rows, [treaty])
  expect shares(settlement) == "Andes Re 432, Pacific Re 0, insurer 278"
  expect cessions(settlement)
    == ["S,1,a,400,300,500,300,300", "S,1,b,300,200,100,66,66", "S,1,c,300,200,100,66,66"]
}

test "an earlier quota share takes its placed part off the sum insured" {
  settlement = settled([m], [half(), treaty])
  expect shares(settlement) == "Austral Re 200, Andes Re 200, Pacific Re 40, insurer 60"
  expect cessions(settlement) == ["S,1,m,600,400,300,200,200", "S,2,m,600,100,300,50,40"]
}

test "the quota share's event limit changes the loss that's left, and not the sum insured" {
  settlement = settled([m], [half(event_limit: 100), treaty])
  expect shares(settlement) == "Austral Re 80, Andes Re 280, Pacific Re 56, insurer 84"
  expect cessions(settlement) == ["S,1,m,600,400,420,280,280", "S,2,m,600,100,420,70,56"]
}

test "an earlier contract takes nothing off a building outside its scope" {
  settlement = settled([m], [scoped(half(), "excluded_buildings", "m"), treaty])
  expect shares(settlement) == "Austral Re 0, Andes Re 200, Pacific Re 200, insurer 100"
}

test "an earlier per-risk or catastrophe contract takes nothing off the sum insured" {
  earlier = each(per_risk("R", [above_300]), catastrophe("R", [above_300]))
  settlement = settled([m], [earlier, treaty])
  expect shares(settlement) == "Austral Re 200, Andes Re 120, Pacific Re 120, insurer 60"
  expect cessions(settlement) == ["S,1,m,1000,400,300,120,120", "S,2,m,1000,500,300,150,120"]
}

test "a second surplus sees the sum insured that the first one left" {
  settlement = settled([mill], [treaty, second_treaty])
  expect shares(settlement) == "Andes Re 200, Pacific Re 200, Austral Re 300, insurer 300"
  expect cessions(settlement) == [
    "S,1,mill,2000,400,1000,200,200", "S,2,mill,2000,500,1000,250,200",
    "T,1,mill,1200,600,600,300,300",
  ]
}

test "a surplus needs the sum insured of just the damaged buildings in its scope" {
  rows = [house, shop, "mill,maule,industrial,,1000"]
  expect settled(rows, [treaty]) fails MissingSumInsured { contract: "S", building: "mill" }
  expect shares(settled(rows, [scoped(treaty, "excluded_buildings", "mill")]))
    == "Andes Re 150, Pacific Re 0, insurer 1110"
  expect shares(settled([house, shop, "mill,maule,industrial,,0"], [treaty]))
    == "Andes Re 150, Pacific Re 0, insurer 110"
}

test "the refusal names the first contract that lacks a sum insured, and its first building" {
  rows = ["a,maule,other,,1", "c,maule,other,,1", "b,maule,other,,1"]
  contracts = [half(), scoped(second_treaty, "excluded_buildings", "a"), treaty]
  expect settled(rows, contracts) fails MissingSumInsured { contract: "T", building: "c" }
}

test "a sum insured is needed even if an earlier contract paid the whole loss" {
  everything = per_risk("R", [layer(attachment: 0, limit: 200, reinsurer: "Austral Re")])
  expect settled(["a,maule,other,,50"], [everything]).retained == 0
  expect settled(["a,maule,other,,50"], [everything, treaty]) fails MissingSumInsured {
    contract: "S",
    building: "a",
  }
}

test "the sheet of cessions has a row wherever a layer has a loss, even if nothing is recovered" {
  expect cessions(settled([shop], [two_layers(first_event_limit: 0)]))
    == ["S,1,shop,400,300,200,150,0"]
  expect cessions(settled([house, "shed,maule,other,400,1"], [treaty])) == []
  expect cessions(settled([mill], [half(), per_risk("R", [above_300])])) == []
}

test "neither name in the sheet of cessions can shift its columns, run, or change as a number" {
  (typed, row) = each(
    ("=1+1", `"'=1+1","1","'=1+1","400","300","200","150","150"`),
    ("007", `"'007","1","'007","400","300","200","150","150"`),
    ("a,b", `"a,b",1,"a,b",400,300,200,150,150`),
  )
  rows = ["\"{typed}\",maule,commercial,400,200"]
  expect cessions(settled(rows, [two_layers(name: typed)])) == [row]
}

test "the statement and the JSON show a surplus's layers as they would any others" {
  alike = per_risk("S", [
    layer(attachment: 0, limit: 200, reinsurer: "Andes Re"),
    layer(attachment: 200, limit: 250, reinsurer: "Pacific Re", placed: 80),
  ])
  format = each(report.Format.statement, report.Format.json)
  expect report.write(format, Losses([]), settled([mill], [treaty]))
    == report.write(format, Losses([]), settled([mill], [alike]))
}
