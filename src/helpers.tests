// Helpers for tests that settle the text of the two files. Those for contracts write JSON, and
// leave out any term that isn't given.

import ./input
import ./reinsurance/reinsurance { Losses, Settlement, settle }
import ./report

// Each row has an id, a region, an occupancy, a sum insured and a loss.
pub fn settled(rows: [Str], contracts: [Text]) -> Settlement {
  losses = input.read_losses("id,region,occupancy,sum_insured,loss\n" + rows.join("\n"))
  settle(losses, input.read_program(object([("contracts", array(contracts))])))
}

pub fn shares(settlement: Settlement) -> Text {
  paid = settlement.reinsurers.map((name, account) => "{name} {account.recovery}")
  "{paid.join(", ")}, insurer {settlement.retained}"
}

// The rows of the sheet of cessions, below its header.
pub fn cessions(settlement: Settlement) -> List<Text> {
  lines = report.write(:cessions, Losses([]), settlement).split('\n').map(line => Text(line))
  expect lines[0] == "contract,layer,id,sum_insured,ceded,subject_loss,layer_loss,recovery"
  expect lines.last() == ""
  lines[1..lines.size - 1]
}

// `basis` is JSON, so that it can be null.
pub fn quota_share(
  name: Str,
  cession: Int,
  reinsurer: Str,
  placed: Int = 100,
  basis: Text? = none,
  event_limit: Int? = none,
) -> Text {
  contract(name, "quota_share", object([
    ("cession", "{cession}"),
    ("basis", basis),
    ("event_limit", event_limit.map(limit => "{limit}")),
    ("placement", placement(reinsurer, placed)),
  ]))
}

pub fn surplus(name: Str, retention: Int, layers: [Text], by_occupancy: Text? = none) -> Text {
  contract(name, "surplus", object([
    ("retention", "{retention}"),
    ("retention_by_occupancy", by_occupancy),
    ("layers", array(layers)),
  ]))
}

pub fn surplus_layer(
  lines: Int,
  reinsurer: Str,
  placed: Int = 100,
  event_limit: Int? = none,
) -> Text {
  object([
    ("lines", "{lines}"),
    ("event_limit", event_limit.map(limit => "{limit}")),
    ("placement", placement(reinsurer, placed)),
  ])
}

pub fn per_risk(name: Str, layers: [Text]) -> Text { contract(name, "per_risk", array(layers)) }

pub fn catastrophe(name: Str, layers: [Text]) -> Text {
  contract(name, "catastrophe", array(layers))
}

pub fn layer(attachment: Int, limit: Int, reinsurer: Str, placed: Int = 100) -> Text {
  object([
    ("attachment", "{attachment}"),
    ("limit", "{limit}"),
    ("placement", placement(reinsurer, placed)),
  ])
}

// The same contract, with a scope that has one item in one of its lists.
pub fn scoped(terms: Str, list: Str, item: Str) -> Text {
  scope = object([(list, array([quoted(item)]))])
  `{"scope": ` + scope + ", " + terms.trim_prefix(`{`)
}

fn contract(name: Str, kind: Str, terms: Str) -> Text {
  object([("name", quoted(name)), ("cover", object([(kind, Text(terms))]))])
}

fn placement(reinsurer: Str, share: Int) -> Text {
  array([object([("reinsurer", quoted(reinsurer)), ("share", "{share}")])])
}

fn object(fields: [(Str, Text?)]) -> Text {
  given = fields.filter_map(((key, value)) => value.map(json => "{quoted(key)}: {json}"))
  "\{{given.join(", ")}}"
}

fn array(items: [Text]) -> Text { "[{items.join(", ")}]" }

fn quoted(text: Str) -> Text { "\"{text}\"" }
