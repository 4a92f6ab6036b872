// Tests a search or filtering engine with related queries whose results must partition, contain or
// equal one another.

pub module

import ./filter

pub type Ordering = filter.Ordering

pub type Value = filter.Value
pub type Kind = filter.Kind
pub type Record = filter.Record
pub type Operator = filter.Operator
pub type Condition = filter.Condition
pub type Filter = filter.Filter
pub type Missing = filter.Missing
pub type Truth = filter.Truth
