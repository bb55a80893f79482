fn hidden(text: Str, secrets: [Str], size: Size? = none) -> Text {
  var known = Secrets()
  for secret in secrets { known.add(secret) }
  known.hide(text, size else text.size)
}

expect hidden("no pw-1 or pw-1.", ["pw-1"]) == "no *** or ***."
expect hidden("pw-2, PW-1 and pw-", ["pw-1", "", " "]) == "pw-2, PW-1 and pw-"
expect hidden("<pw>", [" pw "]) == "<***>"
expect hidden("&&lt;pw &;pw&gt;", ["<pw", ";pw>"]) == "&*** &***"

test "secrets that overlap or hold each other leave nothing showing" {
  expect hidden("<abcdef>", each(["abcd", "cdef"], ["bc", "abcdef"], ["abc", "def"])) == "<***>"
  expect hidden("<ababa>", ["aba"]) == "<***>"
}

test "a secret that runs past the cut is hidden, and something that only begins like it isn't" {
  expect hidden("is hunter2", ["hunter2"], each(4..10)) == "is ***"
  expect hidden("is hunter2", ["hunter2"], 3) == "is "
  expect hidden("is hunter3", ["hunter2"], 9) == "is hunter"

  long = "\u{1}".repeat(5000)
  expect hidden("is " + json.quote(json.quote(long)), [long], 800) == `is "\"***`
}

test "a secret is found as stores write it" {
  written = each(
    `a/b "é😀" <&>`,
    `a/b \"é😀\" <&>`,
    `a\/b \"\u00e9\ud83d\ude00\" \u003C\u0026\u003E`,
    `a/b \\\"\\u00E9\\uD83D\\uDE00\\\" <&>`,
    `a%2Fb%20%22%C3%A9%F0%9F%98%80%22%20%3C%26%3E`,
    `a\/b%20%22%c3%a9%f0%9f%98%80%22%20%3c&%3e`,
    `a%2Fb+%22%C3%A9%F0%9F%98%80%22+%3C%26%3E`,
    `a&#x2F;b &quot;&#233;😀&#34; &lt;&amp;&gt;`,
  )
  expect hidden("100% \\ & ({written}) %2F\\n", [`a/b "é😀" <&>`]) == "100% \\ & (***) %2F\\n"
}

test "any secret is hidden, as it's sent in a header, a path or a body" (inside: Text) {
  secret = "<{inside.first_bytes(700)}>"
  quoted = json.quote(secret)
  sent = each(secret, secret.percent_encode(), Text(quoted[1..quoted.size - 1]))
  expect hidden("bad: {sent}!", [secret]) == "bad: ***!"
}

// Stores differ in which characters they escape, and how.
type Layer = unescaped | json | strict_json | url | form | html | named_html | numbered_html

const html_names: Map<Text, Text> = Map.of_pairs([
  ("%", "percnt"),
  ("+", "plus"),
  ("\\", "bsol"),
  ("fj", "fjlig"),
  ("“", "OpenCurlyDoubleQuote"),
])

fn Layer.apply(self, text: Str) -> Text {
  match self {
    :unescaped => text
    :json => {
      quoted = json.quote(text)
      quoted[1..quoted.size - 1]
    }
    :strict_json => with_symbols_as(text, code => {
      units: List<Int> = if code < 0x10000 {
        [code]
      } else {
        [0xd7c0 + code / 0x400, 0xdc00 + code % 0x400]
      }

      units.map(unit => "\\u{unit.hex(4)}").join("")
    })
    :url => text.percent_encode()
    :form => text.percent_encode().replace("%20", "+")
    :html =>
      text.replace("&", "&amp;").replace("<", "&lt;").replace("\"", "&quot;").replace("'", "&#039;")
    :named_html => {
      var named = Layer.html.apply(text)
      for meaning, name in html_names { named = named.replace(meaning, "&{name};") }
      named
    }
    :numbered_html => with_symbols_as(text, code => "&#x{code.hex(8)};")
  }
}

fn with_symbols_as(text: Str, escape: fn(Int) -> Text) -> Text {
  text.char_list()
    .map(char => {
      if char is 'a'..='z' | 'A'..='Z' | '0'..='9' { "{char}" } else { escape(Int(char)) }
    })
    .join("")
}

test "any secret is hidden under any two layers of escaping" (inside: Text) {
  secret = "<a b+%41&lt;\\n\"'é😀“fj{inside.first_bytes(700)}>"
  for inner in Layer.all {
    for outer in Layer.all {
      written = outer.apply("p={inner.apply(secret)}&q")
      expect hidden(written, [secret]) == outer.apply("p=") + "***" + outer.apply("&q")
    }
  }
}

test "a number that HTML reads as another character hides either one" {
  expect hidden("(a&#x00000000;b)", ["a\u{0}b"]) == "(***)"
  expect hidden("(a&#128;&lt;b)", [each("a\u{80}<b", "a€<b")]) == "(***)"
}

test "any text can be cut anywhere, and stays as it is if it has no secret" (
  text: Text,
  secret: Text,
  size: u8,
) {
  head = text.first_bytes(size)
  expect hidden(text, [], head.size) == head
  expect secret.is_blank()
    or secret.has('*')
    or not hidden(text, [secret], head.size).contains(secret)
}
