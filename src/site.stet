// The public results server, which is a plain HTTP file store. Pages are kept under /editions/, and
// /current.json is the pointer: it holds a link to the front page of the public edition.
import error
import json { Json }
import system
import web
import ./pages { Link, Page }

pub const calls_at_once = 8

pub type Site { api: web.Client }

// Why the server couldn't be read or written, in words for the user.
pub data Trouble { message: Text }

// The pointer as it was read. The server gives it a new `etag` whenever it changes.
pub data Pointer { front: Link, etag: Text }

pub fn Site.new(take api: web.Client) -> Site {
  // Any request here is safe to repeat, so even a 500 is tried again.
  retry = web.Retry { statuses: [429, 500, 502, 503, 504], keep_last_response: true }
  Site { api: web.Client { ..api, timeout: 30s, retry } }
}

fn trouble(job: Str, cause: error.Error) -> Trouble {
  Trouble { message: "can't {job}: {cause.operator_message()}" }
}

// ## Reading

// Returns none if nothing has been published yet.
pub fn Site.read_pointer(self) -> Pointer? fails Trouble {
  // The link and the ETag come from one response, so a switch can't replace what it hasn't read.
  claim if succeeds and result is some(seen) {
    last web.Client.request returned answer
      and answer.header("etag") == some(seen.etag[..])
      and answer.parse_json<Link>() returns link
      and link == seen.front
  }

  call = web.Request { headers: [("cache-control", "no-cache")] }
  response = @api.request("/current.json", call) catch e {
    if e.code == "404" { return none }  // The cause is :missing for a 410 too.
    fail trouble("read the pointer", e)
  }

  front = response.parse_json<Link>() catch e { fail trouble("read the pointer", e) }
  if response.header("etag") is some(etag) and etag.starts_with(`"`) {
    return Pointer { front, etag }
  }

  fail Trouble { message: "the pointer has no strong ETag, so it can't be switched safely" }
}

fn reading(link: Link) -> Text { "read the page {link.sha256} of edition {link.edition}" }

// Fails unless the server has the page now, just as it was uploaded.
pub fn Site.fetch(self, link: Link) -> web.Response fails Trouble {
  claim if succeeds { pages.is_hash_of(link.sha256, result.body) }

  call = web.Request { headers: [("cache-control", "no-cache")], max_body: system.no_limit }
  response = @api.request("/editions/{link.edition}/{link.sha256}.json", call) catch e {
    fail trouble(reading(link), e)
  }

  if pages.digest(response.body) != link.sha256 {
    fail Trouble { message: "can't {reading(link)}: it isn't what was uploaded" }
  }

  response
}

pub fn Site.read_page<T: Json + Owned>(self, link: Link) -> T fails Trouble {
  claim if succeeds {
    any Site.fetch(_, asked) returned fetched {
      asked == link and fetched.parse_json<T>() returns page and identical(result, page)
    }
  }

  response = @fetch(link)
  response.parse_json<T>() catch e { fail trouble(reading(link), e) }
}

// ## Writing

fn put(text: Str, headers: [(Str, Str)]) -> web.Request {
  claim result.method == "PUT" and result.headers == headers
  claim result.body is :bytes(_, sent) and sent == text.bytes

  web.Request { method: "PUT", headers, body: :bytes("application/json", text.bytes) }
}

pub fn Site.upload(self, page: Page) fails Trouble {
  // `request` fails unless the server accepts the page, but only `fetch` shows that it was kept.
  claim if succeeds { web.Client.request returned _ }

  link = page.link
  _ = @api.request("/editions/{link.edition}/{link.sha256}.json", put(page.text, [])) catch e {
    fail trouble("upload a page of edition {link.edition}", e)
  }
}

// A server that ignored conditions would let a late switch through. So before a switch, this sends
// a page that the server already has, under the same kind of condition, and one that can't be met.
pub fn Site.test_conditions(self, uploaded: Page, base: Pointer?) fails Trouble {
  link = uploaded.link
  unmet: (Str, Str) = if base is none { ("if-none-match", "*") } else { ("if-match", `"never"`) }
  sent = @api.send("/editions/{link.edition}/{link.sha256}.json", put(uploaded.text, [unmet]))
  match sent.status() {
    some(412) => {}
    some(200..=299) => fail Trouble {
      message: "the server ignores {unmet.0}, so it can't be switched safely",
    }
    else => fail Trouble { message: "can't test the server's {unmet.0}: {sent.describe()}" }
  }
}

// Moves the pointer on from `base`. The server refuses this once the pointer has moved, so a copy
// that arrives late does nothing. After a failure, the switch may or may not have been made.
pub fn Site.switch(self, base: Pointer?, front: Link) fails Trouble {
  proved require if base is some(seen) { front.edition > seen.front.edition }
  claim before web.Client.request(_, _, call) {
    match base {
      none => call.headers.has(("if-none-match", "*"))
      some(seen) => call.headers.has(("if-match", seen.etag))
    }
  }

  claim before web.Client.request(_, _, call) {
    call.method == "PUT" and call.body is :bytes(_, sent) and json.spells(sent, front)
  }

  claim if succeeds { web.Client.request returned _ }

  unmoved: (Str, Str) = if base is some(seen) {
    ("if-match", seen.etag)
  } else {
    ("if-none-match", "*")
  }

  _ = @api.request("/current.json", put(json.encode(front), [unmoved])) catch e {
    fail trouble("confirm the switch to edition {front.edition}", e)
  }
}
