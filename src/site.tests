import web { FakeHttp, SendResult, reply }
import ./ledger { Ledger }
import ./pages { DistrictPage }
import ./samples { veldmark }

fn fake_site() -> Site {
  Site(web.Client { site: web.site("https://results.example") })
}

fn harbor() -> Page {
  pages.lay_out(veldmark().plan, Ledger.empty(), 7, []).new_pages[0]
}

fn complaint(work: fn(Site) fails Trouble) -> Text {
  site = fake_site()
  work(site) catch e { return e.message }
  "no complaint"
}

test "a missing pointer means that nothing is published" {
  with Http = FakeHttp {} { expect fake_site().read_pointer() is none }
}

test "the pointer is read past any cache, with its ETag" {
  var http = FakeHttp { replies: [reply(200, json.encode(harbor().link), [("etag", `"v1"`)])] }
  with Http = edit http {
    expect fake_site().read_pointer() == Pointer { front: harbor().link, etag: `"v1"` }
  }

  expect http.sent[0].header("cache-control") == "no-cache"
}

test "a pointer with a weak ETag, or none, is refused" {
  body = json.encode(harbor().link)
  answer = each(reply(200, body), reply(200, body, [("etag", `W/"v1"`)]))
  with Http = FakeHttp { replies: [answer] } {
    expect complaint(site => { _ = site.read_pointer() })
      == "the pointer has no strong ETag, so it can't be switched safely"
  }
}

test "a pointer that's forbidden or damaged isn't taken for a missing one" {
  answer = each(reply(403), reply(200, "\{\}", [("etag", `"v1"`)]))
  with Http = FakeHttp { replies: [answer] } {
    expect complaint(site => { _ = site.read_pointer() }).starts_with("can't read the pointer: ")
  }
}

test "no status but 404 means that nothing is published" {
  status = each(300..600)
  with Http = FakeHttp { replies: List.filled(4, reply(u16(status))) } {
    is_missing = (fake_site().read_pointer() is none) catch _ { false }
    expect is_missing == (status == 404)
  }
}

test "a page is read only if it matches its link" {
  page = harbor()
  altered = page.text.replace(`"Ash":0`, `"Ash":9`)
  with Http = FakeHttp { replies: [reply(200, page.text), reply(200, altered)] } {
    expect fake_site().read_page<DistrictPage>(page.link).name == "Harbor"
    expect complaint(site => { _ = site.read_page<DistrictPage>(page.link) })
      == "can't read the page {page.link.sha256} of edition 7: it isn't what was uploaded"
  }
}

test "a page is read past any cache, which could hide that it's lost or that it has arrived" {
  page = harbor()
  var http = FakeHttp { replies: [reply(200, page.text)] }
  with Http = edit http { _ = fake_site().fetch(page.link) }
  expect http.sent[0].header("cache-control") == "no-cache"
}

test "an upload goes under its edition and its hash, and is tried again after an error" {
  page = harbor()
  var http = FakeHttp { replies: [reply(500), reply(201)] }
  with Http = edit http { fake_site().upload(page) }
  expect http.sent.size == 2 and http.sent[1].body == page.text.bytes
  expect http.sent[1].url == "https://results.example/editions/7/{page.link.sha256}.json"
}

test "a server has to refuse a condition that isn't met" {
  page = harbor()
  base = Pointer { front: page.link, etag: `"v1"` }
  with Http = FakeHttp { replies: [reply(412), reply(204), reply(204), reply(501)] } {
    expect complaint(site => site.test_conditions(page, base)) == "no complaint"
    expect complaint(site => site.test_conditions(page, base))
      == "the server ignores if-match, so it can't be switched safely"
    expect complaint(site => site.test_conditions(page, none))
      == "the server ignores if-none-match, so it can't be switched safely"
    expect complaint(site => site.test_conditions(page, none))
      .starts_with("can't test the server's if-none-match: ")
  }
}

test "a switch names the pointer that it replaces" {
  front = harbor().link
  var http = FakeHttp { replies: [reply(201), reply(204)] }
  with Http = edit http {
    fake_site().switch(none, front)
    fake_site().switch(Pointer { front, etag: `"v1"` }, Link { ..front, edition: 8 })
  }

  expect http.sent[0].header("if-none-match") == "*" and http.sent[1].header("if-match") == `"v1"`
  expect json.decode<Link>(http.sent[1].body).edition == 8
}
