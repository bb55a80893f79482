fn hidden(text: Str, secrets: [Str], size: Size? = none) -> Text {
  var known = Secrets()
  for secret in secrets { known.add(secret) }
  known.hide(text, size else text.size)
}

expect hidden("no pw-1 or pw-1.", ["pw-1"]) == "no *** or ***."
expect hidden("pw-2, PW-1 and pw-", ["pw-1", "", " "]) == "pw-2, PW-1 and pw-"
expect hidden("<pw>", [" pw "]) == "<***>"

test "secrets that overlap or hold each other leave nothing showing" {
  expect hidden("<abcdef>", each(["abcd", "cdef"], ["bc", "abcdef"], ["abc", "def"])) == "<***>"
  expect hidden("<ababa>", ["aba"]) == "<***>"
}

test "a secret that runs past the cut is hidden, and something that only begins like it isn't" {
  expect hidden("is hunter2", ["hunter2"], each(4..10)) == "is ***"
  expect hidden("is hunter2", ["hunter2"], 3) == "is "
  expect hidden("is hunter3", ["hunter2"], 9) == "is hunter"

  long = "\u{1}".repeat(5000)
  expect hidden("is " + json.quote(json.quote(long)), [long], 800) == `is "\"***`
}

test "a secret is found as stores write it" {
  written = each(
    `a/b "é😀" <&>`,
    `a/b \"é😀\" <&>`,
    `a\/b \"\u00e9\ud83d\ude00\" \u003C\u0026\u003E`,
    `a/b \\\"\\u00E9\\uD83D\\uDE00\\\" <&>`,
    `a%2Fb%20%22%C3%A9%F0%9F%98%80%22%20%3C%26%3E`,
    `a\/b%20%22%c3%a9%f0%9f%98%80%22%20%3c&%3e`,
    `a%2Fb+%22%C3%A9%F0%9F%98%80%22+%3C%26%3E`,
    `a&#x2F;b &quot;&#233;😀&#34; &lt;&amp;&gt;`,
  )
  expect hidden("100% \\ & ({written}) %2F\\n", [`a/b "é😀" <&>`]) == "100% \\ & (***) %2F\\n"
}

test "any secret is hidden, as it's sent in a header, a path or a body" (inside: Text) {
  secret = "<{inside.first_bytes(700)}>"
  quoted = json.quote(secret)
  sent = each(secret, secret.percent_encode(), Text(quoted[1..quoted.size - 1]))
  expect hidden("bad: {sent}!", [secret]) == "bad: ***!"
}

test "any text can be cut anywhere, and stays as it is if it has no secret" (
  text: Text,
  secret: Text,
  size: u8,
) {
  head = text.first_bytes(size)
  expect hidden(text, [], head.size) == head
  expect secret.is_blank()
    or secret.has('*')
    or not hidden(text, [secret], head.size).contains(secret)
}
