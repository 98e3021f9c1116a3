// Attaches small filtered probes to a running simulated machine, and gathers counts and histograms
// inside a fixed memory allowance.

pub module

import ./engine/allowance
import ./engine/histogram
import ./engine/ledger
import ./engine/probe
import ./engine/refusal
import ./engine/row_index
import ./engine/snapshot
import ./engine/threads
import ./engine/totals
import ./engine/tracer

pub type Limit = threads.Limit

pub type Tracer = tracer.Tracer
pub type Limits = threads.Limits
pub type Allowance = allowance.Allowance
pub type Refusal = refusal.Refusal

pub type Probe = probe.Probe
pub type Edge = probe.Edge
pub type Key = probe.Key
pub type Action = probe.Action
pub type Hold = probe.Hold
pub type ListSize = probe.ListSize
pub type Scale = histogram.Scale

pub type Snapshot = snapshot.Snapshot
pub type Table = snapshot.Table
pub type ListedRequest = snapshot.ListedRequest
pub type ListedEvent = snapshot.ListedEvent
pub type Row = totals.Row
pub type RowIndex = row_index.RowIndex
pub type Histogram = histogram.Histogram
pub type Bucket = histogram.Bucket
pub type Ledger = ledger.Ledger
pub type Reason = ledger.Reason

// Each of these starts a probe that counts its events, until a Probe's methods say otherwise.

pub fn on_entry(function: Str) -> Probe { Probe { edge: :on_entry, function: function } }
pub fn on_return(function: Str) -> Probe { Probe { edge: :on_return, function: function } }
pub fn on_any_entry() -> Probe { Probe { edge: :on_entry, function: none } }
pub fn on_any_return() -> Probe { Probe { edge: :on_return, function: none } }

// Draws a histogram as text, with a bar for each bucket.
pub fn chart(shown: Histogram) -> Text { snapshot.chart(shown) }
