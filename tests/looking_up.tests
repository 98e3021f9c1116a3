// Table.row finds the first row with a key, as a search from the top would.

import probes { Row, Table, on_entry }
import random { Rng }
import probes/values { argument }
import ./helpers/billing { billing }

// Its keys have up to two parts, each from 0 to 19. Some tables have enough rows to be indexed.
fn random_table(edit rng: Rng) -> Table {
  var rig = billing(), probe = on_entry("bill").room_for(400)
  for part in 0..min(rng.below(4), 2) { probe = probe.by("{part}", argument(part)) }
  rig.tracer.attach("paid", probe)
  (bills, span) = if rng.below(2) == 0 { (rng.below(30), 5) } else { (400 + rng.below(200), 20) }
  rig.run_each("bill", List.filled_by(bills, _ => (rng.below(span), rng.below(span))))
  match rng.below(3) {
    0 => rig.table("paid")
    1 => rig.tracer.restart("paid")
    else => rig.tracer.detach("paid")
  }
}

fn expect_right_answers(shown: Table) {
  var keys: List<List<Int>> = [[], [0, 0, 0]]
  for first in 0..=20 {
    keys.push([first])
    for second in 0..=20 { keys.push([first, second]) }
  }

  for key in keys {
    expect shown.row(key) == shown.rows.first_where(row => row.key == key)
  }
}

test "each key finds its own row, and any other finds none" (seed: u32) {
  var rng = random.new(seed)
  expect_right_answers(random_table(edit rng))
}

test "rows are still found once a caller has reordered, removed, added or renumbered them" (
  seed: u32,
) {
  var rng = random.new(seed)
  var shown = random_table(edit rng)
  match rng.below(4) {
    0 => shown.rows.retain(row => row.count > 1)
    1 => shown.rows.push(Row { key: [rng.below(6)], count: 99, count_by_core: [] })
    2 => for edit row in shown.rows { row.key = row.key.map(part => part + 1) }
    else => {}
  }

  expect_right_answers(shown)
  rng.shuffle(edit shown.rows)
  expect_right_answers(shown)
}

test "a table that a caller builds equals the tracer's, and has the same answers" (seed: u32) {
  var rng = random.new(seed)
  made = random_table(edit rng)
  built = Table {
    name: made.name,
    titles: made.titles,
    rows: made.rows,
    ledger: made.ledger,
    missed_events: 0,
  }

  expect built == made
  expect_right_answers(built)
}

test "renumbered rows are found even if the first key is what it was" {
  var rig = billing()
  merchants = each(5, 256, 257, 1000)
  rig.tracer.attach("paid", on_entry("bill").by("merchant", argument(0)).room_for(1000))
  rig.run_each("bill", List.filled_by(merchants, merchant => (merchant, 0)))
  var shown = rig.table("paid")
  for edit row in shown.rows { row.key[0] -= 1 }
  shown.rows.swap(0, 1)
  expect shown.rows[0].key == [0] and shown.row([-1]) == shown.rows[1]
}
