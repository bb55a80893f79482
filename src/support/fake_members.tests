// The fake store's customers. Each of their secrets has the word "secret" in it.
import server/scenarios { FakeResponse, PeerRequest }

pub data Login { email: Text, visit: Text, at: Moment }

pub data Members {
  logins: List<Login> = [],           // including those that were refused
  sessions: Map<Text, Size> = Map(),  // by email, the number of the latest login
  order_owners: Map<Text, Text> = Map(),
  refusals: Int = 0,
}

pub fn accounts_csv(emails: [Text]) -> Text {
  rows = emails.map(email => "{email},secret-password-{email},secret-sku-{email}\n")
  "email,password,sku\n" + rows.join("")
}

pub fn Members.log_in(edit self, request: PeerRequest) -> FakeResponse {
  email = request.text_at("email")
  @logins.push(Login { email, visit: request.text_at("shopper"), at: request.at })
  if request.text_at("password") != "secret-password-{email}" { return @refuse(401) }

  @sessions[email] = @logins.size
  FakeResponse {
    headers: [("set-cookie", "sid=secret-sid-{@logins.size}; HttpOnly")],
    body: "\{\"token\": \"secret-token-{@logins.size}\"\}",
  }
}

// Returns the customer whose latest login gave both the request's cookie and its token.
pub fn Members.sender_of(self, request: PeerRequest) -> Text? {
  number = try (try request.header("authorization")).trim_prefix("Bearer secret-token-").to_int()
  email = (try @logins.get(number - 1)).email
  has_cookie = (try request.header("cookie")).split_text("; ").has("sid=secret-sid-{number}")
  if has_cookie and @sessions.get(email) == number { email } else { none }
}

pub fn Members.refuse(edit self, status: Int) -> FakeResponse {
  @refusals += 1
  FakeResponse { status }
}
