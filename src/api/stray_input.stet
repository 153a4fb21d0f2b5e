// Refuses input that a route doesn't take. A client that sends some expects it to have an effect,
// as of a dry run, a condition or a filter, so going ahead without it could do harm.
import error
import url
import server/http { Arrived, OrderSteps, Request, Response }
import /src/limits

table takes_query_name(route: Str, name: Str) -> Bool {
  "GET /types/:name/records"  | "from" or "limit"          => true
  "GET /records/:id/incoming" | "from" or "limit"          => true
  "GET /trash"                | "from" or "limit"          => true
  "GET /records/:id/deletion" | "hand_to"                  => true
  "DELETE /records/:id"       | "fingerprint" or "hand_to" => true
  _                           | _                          => false
}

table takes_body(route: Str) -> Bool {
  "POST /password"                         => true
  "POST /members"                          => true
  "PUT /types/:name"                       => true
  "POST /types/:name/fields/:field/rename" => true
  "PUT /links/:name"                       => true
  "POST /types/:name/records"              => true
  "PATCH /records/:id"                     => true
  _                                        => false
}

fn has_condition(request: Request) -> Bool {
  request.header_bytes("if-match") is not none
    or request.header_bytes("if-none-match") is not none
    or request.header_bytes("if-unmodified-since") is not none
}

// Every request but the health check passes through this on the way to its route.
pub data Strict {}

pub Strict is http.Order<Text> {
  fn answer(self, edit arrived: Arrived<Text>, steps: OrderSteps<Text>) -> Response {
    // Only a route can save anything, so a request that's refused here changes nothing.
    claim stray never called or Arrived.run never called

    arrived.require_path()
    found = arrived.require_route()
    method = if found.method == "HEAD" { "GET" } else { found.method }
    route = "{method} {arrived.pattern(found)}"
    if route is "POST /login" | "POST /logout" { return arrived.run(steps, found) }

    arrived.require_caller()  // 401 and 403 come first.
    if found.writes and not takes_body(route) {
      // The headers can't say whether a chunked body is empty.
      arrived.read_body(steps, limits.max_body)
      if not arrived.body().is_empty() { fail stray("This route takes no body.") }
    }

    if found.writes and has_condition(arrived.request()) {
      fail stray("A write doesn't take If-Match, If-None-Match or If-Unmodified-Since.")
    }

    (_, query) = arrived.request().target().cut('?')
    if url.parse_query(query else "").any(param => not takes_query_name(route, param.name)) {
      fail stray("The query has a name that this route doesn't take.")
    }

    arrived.run(steps, found)
  }
}

fn stray(message: Literal) -> error.Error { error.new(400, "{message}", code: "stray_input") }
