// The customers that shoppers sign in as. They come from a CSV file, whose first column is the id.
import csv
import json
import ./secrets { Secrets }
import ./template { Values }

pub type Accounts {
  pub readonly columns: List<Text> = [],
  rows: Map<Text, List<Text>> = Map(),  // by id
}

// What a run has without `--accounts`.
pub fn Accounts.empty() -> Accounts { Accounts {} }

pub fn Accounts.ids(self) -> List<Text> { @rows.keys() }

pub fn Accounts.has(self, id: Str) -> Bool { @rows.has(id) }

// Returns an account's columns, or none if it wasn't supplied.
pub fn Accounts.values_of(self, id: Str) -> Values? {
  row = try @rows.get(id)
  var values: Values = Map()
  for position, column in @columns { values[column] = json.encode_raw(row[position]) }
  values
}

pub fn Accounts.add_secrets_to(self, edit secrets: Secrets) {
  for _, row in @rows {
    for cell in row[1..] { secrets.add(cell) }
  }
}

// The message has no cell of an account but its id, since the others are secrets.
pub data Invalid { message: Text }

pub fn parse(source: Str) -> Accounts {
  read_rows(source) catch csv.ParseError(e) { refuse("line {e.line}: {e.kind.message()}") }
}

fn refuse(take message: Text) -> never { fail Invalid { message } }

fn read_rows(source: Str) -> Accounts {
  var reader = csv.reader(source, ',')
  if not reader.next() { refuse("there are no accounts") }
  check_columns(reader.row)

  var accounts = Accounts { columns: reader.row }
  while reader.next() {
    if reader.row.size != accounts.columns.size {
      cells = reader.row.size.with_noun("cell", "cells")
      refuse("line {reader.line} has {cells}, and the header has {accounts.columns.size}")
    }

    id = reader.row[0]
    if id.is_empty() { refuse("line {reader.line} has an empty id") }
    if accounts.rows.has(id) { refuse("line {reader.line} repeats the id {id}") }
    accounts.rows[id] = reader.row
  }

  if accounts.rows.is_empty() { refuse("there are no accounts") }
  accounts
}

fn check_columns(columns: [Text]) {
  var seen = Set<Text>()
  for position, column in columns {
    if column.is_empty() { refuse("column {position + 1} has an empty name") }
    if not seen.add(column) { refuse("two columns are named {column}") }
  }
}
