// Whole settlements through a gross quota share, from the text of the two files.

import ./helpers {
  cessions, layer, per_risk, quota_share, scoped, settled, shares, surplus, surplus_layer,
}
import ./reinsurance/reinsurance { Settlement }

const house = "house,maule,residential,1000,200"
const mill = "mill,biobio,industrial,2000,800"

fn net(cession: Int, event_limit: Int? = none) -> Text {
  quota_share("A", cession, "Andes Re", event_limit: event_limit)
}

fn gross(cession: Int, placed: Int = 100, event_limit: Int? = none, name: Str = "G") -> Text {
  quota_share(name, cession, "Pacific Re", placed, `"gross"`, event_limit)
}

fn risk_layer(attachment: Int, limit: Int) -> Text {
  per_risk("R", [layer(attachment, limit, "Austral Re")])
}

// It leaves the mill 200, which is less than the 240 that's 30% of its loss.
const deep = risk_layer(attachment: 200, limit: 600)

fn four_lines(retention: Int) -> Text {
  surplus("S", retention, [surplus_layer(lines: 4, reinsurer: "Austral Re")])
}

test "a gross quota share takes its percentage of the original loss" {
  settlement = settled([house, mill], [net(20), gross(30)])
  expect shares(settlement) == "Andes Re 200, Pacific Re 300, insurer 500"
  expect settlement.retained_by_building == [100, 400]
  expect settlement.contracts[1].subject_loss == 800
}

test "a basis that's net, null or left out takes its percentage of what's left" {
  basis: Text? = each(`"net"`, "null", none)
  terms = quota_share("G", cession: 30, reinsurer: "Pacific Re", basis: basis)
  expect shares(settled([house, mill], [net(20), terms]))
    == "Andes Re 200, Pacific Re 240, insurer 560"
}

test "a later contract sees what a gross quota share leaves" {
  expect shares(settled([house, mill], [gross(30), net(20)]))
    == "Pacific Re 300, Andes Re 140, insurer 560"
}

test "a gross recovery is credited in proportion to the original losses" {
  settlement = settled([house, mill], [risk_layer(attachment: 500, limit: 300), gross(30)])
  expect shares(settlement) == "Austral Re 300, Pacific Re 300, insurer 400"
  expect settlement.retained_by_building == [140, 260]
}

test "only the original losses in its scope count" {
  settlement = settled([house, mill], [net(20), scoped(gross(30), "regions", "maule")])
  expect shares(settlement) == "Andes Re 200, Pacific Re 60, insurer 740"
  expect settlement.retained_by_building == [100, 640]
  expect settlement.contracts[1].subject_loss == 160
}

test "a gross cession is cut to the event limit, and then placed" {
  terms = gross(30, placed: 80, event_limit: 250)
  settlement = settled([house, mill], [net(20), terms])
  expect shares(settlement) == "Andes Re 200, Pacific Re 200, insurer 600"
  expect settlement.contracts[1].layers[0].unplaced == 50
  expect settlement.retained_by_building == [120, 480]
}

test "a later surplus sees the sum insured less the gross part of the original" {
  settlement = settled([house, mill], [net(20), gross(30), four_lines(retention: 400)])
  expect shares(settlement) == "Andes Re 200, Pacific Re 300, Austral Re 260, insurer 240"
  expect cessions(settlement) == ["S,1,house,500,100,100,20,20", "S,1,mill,1000,600,400,240,240"]
}

test "a gross part that's more than the sum insured that's left leaves a surplus nothing" {
  most = net(80, event_limit: 0)
  settlement = settled([house, mill], [most, gross(30), four_lines(retention: 1)])
  expect shares(settlement) == "Andes Re 0, Pacific Re 300, Austral Re 0, insurer 700"
  expect cessions(settlement) == []
}

test "a gross quota share needs no sum insured" {
  later = scoped(four_lines(retention: 400), "regions", "biobio")
  expect shares(settled(["house,maule,residential,,200", mill], [net(20), gross(30), later]))
    == "Andes Re 200, Pacific Re 300, Austral Re 240, insurer 260"
}

test "a gross cession is rounded down" {
  settlement = settled(["house,maule,residential,1000,199", mill], [net(20), gross(30)])
  expect shares(settlement) == "Andes Re 199, Pacific Re 299, insurer 501"
  expect settlement.retained_by_building == [99, 402]
}

test "a gross quota share bears no more than earlier contracts left in its scope" {
  most = net(80)
  expect shares(settled([house, mill], [most, gross(30)]))
    == "Andes Re 800, Pacific Re 200, insurer 0"
  expect settled([house, mill], [most, scoped(gross(30), "regions", "maule")]).retained_by_building
    == [0, 160]
  expect shares(settled([house, mill], [net(100), gross(30)]))
    == "Andes Re 1000, Pacific Re 0, insurer 0"
}

test "the unplaced part stays with the insurer, even if too little is left for the whole cession" {
  settlement = settled([house, mill], [net(80), gross(30, placed: 50)])
  expect shares(settlement) == "Andes Re 800, Pacific Re 100, insurer 100"
  expect settlement.contracts[1].layers[0].unplaced == 100
  expect settlement.retained_by_building == [20, 80]
}

test "a building outside the scope is neither short nor given a part" {
  terms = scoped(gross(30), "excluded_buildings", "shed")
  settlement = settled([house, mill, "shed,nuble,other,100,100"], [deep, terms])
  expect shares(settlement) == "Austral Re 600, Pacific Re 260, insurer 240"
  expect settlement.retained_by_building == [140, 0, 100]

  // Parts of 1 and 1 would give the one peso to the first building.
  rows = ["a,maule,other,,1", "b,maule,other,,3", mill]
  expect settled(rows, [deep, scoped(gross(30), "regions", "maule")]).retained_by_building
    == [1, 2, 200]
}

test "two gross halves pay the whole loss, though both would round toward the same building" {
  rows = ["a,maule,other,1,1", "b,maule,other,1,1"]
  expect settled(rows, [gross(50), gross(50, name: "H")]).retained_by_building == [0, 0]
}

test "what a short building has no room for isn't paid for another" {
  (house_loss, pacific, kept) = each((200, 260, 140), (20, 206, 14), (191, 258, 133))
  settlement = settled(["house,maule,residential,1000,{house_loss}", mill], [deep, gross(30)])
  expect shares(settlement) == "Austral Re 600, Pacific Re {pacific}, insurer {kept}"
  expect settlement.retained_by_building == [kept, 0]
  expect settlement.contracts[1].subject_loss == house_loss + 200
}

test "with a short building, the placement applies to the total of the parts" {
  settlement = settled([house, mill], [deep, gross(30, placed: 50)])
  expect shares(settlement) == "Austral Re 600, Pacific Re 130, insurer 270"
  payout = settlement.contracts[1].layers[0]
  expect (payout.loss, payout.unplaced) == (260, 130)
  expect settlement.retained_by_building == [170, 100]
}

test "with a short building, what an event limit allows is credited by the parts" {
  settlement = settled([house, mill], [deep, gross(30, event_limit: 100)])
  expect shares(settlement) == "Austral Re 600, Pacific Re 100, insurer 300"
  expect settlement.retained_by_building == [177, 123]
}

test "a building that's already paid in full takes away none of another's later cover" {
  whole_mill = scoped(net(100), "buildings", "mill")
  later = scoped(risk_layer(attachment: 50, limit: 1000), "regions", "maule")
  expect shares(settled([house, mill], [whole_mill, gross(30), later]))
    == "Andes Re 800, Pacific Re 60, Austral Re 90, insurer 50"
}

test "a net half and a gross half pay the whole loss, though each building's half is odd" {
  rows = ["a", "b", "c", "d"].map(id => "{id},maule,other,,101")
  expect shares(settled(rows, [net(50), gross(50)])) == "Andes Re 202, Pacific Re 202, insurer 0"
}

// The first surplus leaves the mill a tenth of its loss, so it is short for a gross 30%.
fn between_surpluses(quota: Str) -> Settlement {
  first = surplus("S", retention: 100, layers: [surplus_layer(lines: 9, reinsurer: "Andes Re")])
  last = surplus("T", retention: 35, layers: [surplus_layer(lines: 1, reinsurer: "Austral Re")])
  rows = ["house,maule,residential,100,60", "mill,biobio,industrial,1000,500"]
  settled(rows, [first, quota, last])
}

test "between two surpluses, a gross quota share can take all that's left of a building" {
  settlement = between_surpluses(gross(30))
  expect shares(settlement) == "Andes Re 450, Pacific Re 68, Austral Re 21, insurer 21"
  expect settlement.retained_by_building == [21, 0]
  expect cessions(settlement) == ["S,1,mill,1000,900,500,450,450", "T,1,house,70,35,42,21,21"]
}

test "between two surpluses, a net quota share leaves the second a part of each building" {
  settlement =
    between_surpluses(quota_share("Q", cession: 30, reinsurer: "Pacific Re", basis: `"net"`))
  expect shares(settlement) == "Andes Re 450, Pacific Re 33, Austral Re 38, insurer 39"
  expect settlement.retained_by_building == [21, 18]
  expect cessions(settlement)
    == ["S,1,mill,1000,900,500,450,450", "T,1,house,70,35,42,21,21", "T,1,mill,70,35,35,17,17"]
}

test "between two surpluses, a gross quota share takes nothing off a building outside its scope" {
  settlement = between_surpluses(scoped(gross(30), "regions", "maule"))
  expect shares(settlement) == "Andes Re 450, Pacific Re 18, Austral Re 38, insurer 54"
  expect settlement.retained_by_building == [21, 33]
  expect cessions(settlement)
    == ["S,1,mill,1000,900,500,450,450", "T,1,house,70,35,42,21,21", "T,1,mill,100,35,50,17,17"]
}
