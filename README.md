# addup

Tests a search or filtering engine with related queries whose results must partition, contain or equal one another.
