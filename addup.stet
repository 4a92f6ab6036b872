// Tests a search or filtering engine with related queries whose results must partition, contain or
// equal one another.

pub module

import ./check
import ./filter
import ./judge
import ./law
import ./order
import ./rewrite
import ./sample
import ./schema

pub type Value = filter.Value
pub type Kind = filter.Kind
pub type Ordering = filter.Ordering
pub type Record = filter.Record
pub type Operator = filter.Operator
pub type Condition = filter.Condition
pub type Filter = filter.Filter
pub type Missing = filter.Missing
pub type Truth = filter.Truth

pub type Feature = schema.Feature
pub type Field = schema.Field
pub type Sorting = schema.Sorting
pub type Schema = schema.Schema
pub type Sample = sample.Sample
pub type Row = sample.Row
pub type SampleError = sample.SampleError

pub type Rewrite = rewrite.Rewrite
pub type Law = law.Law
pub type Relation = law.Relation
pub type Group = law.Group

pub type Direction = order.Direction
pub type Order = order.Order
pub type Inversion = order.Inversion

pub type Query = check.Query
pub type Check = check.Check
pub type Outcome = check.Outcome
pub type Evidence = check.Evidence
pub type Finding = check.Finding
pub type Answer = check.Answer
pub type Misordered = check.Misordered
pub type Faults = judge.Faults
pub type Count = judge.Count
