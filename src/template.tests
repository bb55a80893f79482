fn sample() -> Values {
  Map.of_pairs([("cart", json.encode_raw(`a/b "c"`)), ("id", json.encode_raw(17))])
}

expect names_in(`/carts/${cart}/items/${id}?x={y}`) == ["cart", "id"]
expect fill(`/carts/${cart}?id=${id}`, :path, sample()) == "/carts/a%2Fb%20%22c%22?id=17"
expect fill(`cart ${cart}`, :header, sample()) == `cart a/b "c"`
expect fill(`/${nope}`, :path, sample()) fails MissingValue { name: "nope" }
expect fill_path_in_part(`/${nope}/${cart}?${id}`, sample()) == `/${nope}/a%2Fb%20%22c%22?17`

test "a number goes back as a number, unless it's a key or part of a text" {
  expect fill(`{"a":"${id}","${id}" :["${id}","${id}${id}","\"${id}"]}`, :body, sample())
    == `{"a":17,"17" :[17,"1717","\"17"]}`
}

test "no value can change the shape of a body" (text: Text) {
  values: Values = Map.of_pairs([("cart", json.encode_raw(text))])
  body = json.parse(fill(`{"whole":"${cart}","part":"<${cart}>"}`, :body, values))
  expect body.at("whole").text() == text
  expect body.at("part").text() == "<{text}>"
}

test "values are found by their place in a reply" {
  reply = json.parse(`{"cart":{"id":"c1","note":""},"items":[{"sku":123456789012345678901}]}`)
  expect value_at(reply, "cart.id")?.text() == `"c1"`
  expect value_at(reply, "items.0.sku")?.text() == "123456789012345678901"
  expect value_at(reply, each("cart", "cart.note", "id", "items.1.sku", "items.-1.sku")) is none
}
