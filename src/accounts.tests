test "a spreadsheet's file is read, and each cell is a text" {
  accounts = parse("\u{feff}email,password,sku\r\nbob,\"a,\"\"b\"\"\n\",007\r\n\r\nann, x,")
  expect accounts.columns == ["email", "password", "sku"] and accounts.ids() == ["bob", "ann"]
  expect json.encode(accounts.values_of("bob"))
    == `{"email":"bob","password":"a,\"b\"\n","sku":"007"}`
  expect json.encode(accounts.values_of("ann")) == `{"email":"ann","password":" x","sku":""}`
  expect accounts.values_of("cy") is none
}

fn refusal(source: Str) -> Text {
  _ = parse(source) catch e { return e.message }
  "accepted"
}

test "mistakes are refused with their place, and with no secret" {
  expect refusal(each("", "\u{feff}", "id,pw\n\n")) == "there are no accounts"
  expect refusal("id,pw\nann,secret\nbob\n") == "line 3 has 1 cell, and the header has 2"
  expect refusal("id,pw\nann,sec,ret\n") == "line 2 has 3 cells, and the header has 2"
  expect refusal("id,pw\n,secret\n") == "line 2 has an empty id"
  expect refusal("id,pw\nann,a\nbob,b\nann,secret\n") == "line 4 repeats the id ann"
  expect refusal("id,\nann,secret\n") == "column 2 has an empty name"
  expect refusal("id,pw,id\nann,secret,a\n") == "two columns are named id"
  expect refusal("id,pw\nann,\"secret\n") == "line 2: a quote isn't closed"
}
