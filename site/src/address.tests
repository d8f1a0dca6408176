import ./har_files { Fetch }
import ./load { read_load }
import ./timeline

// The ways in which one address can be written.
data Spelling {
  has_capitals: Bool,
  has_user: Bool,
  has_port: Bool,
  has_slash: Bool,
  has_fragment: Bool,
}

table Place | written: Str {
  home      | ""
  search    | "?q=a@b"
  script    | "js/App.js"
  versioned | "js/App.js?v=1"
}

fn Spelling.of(self, place: Place, is_secure: Bool) -> Text {
  var url: Text = if is_secure { "https://" } else { "http://" }
  if @has_user { url += "ann:pw@" }
  url += "shop.example"
  if @has_capitals { url = url.upper_ascii() }
  if @has_port {
    url += if is_secure { ":443" } else { ":80" }
  }

  if @has_slash or place is :script | :versioned { url += "/" }
  url + place.written + if @has_fragment { "#/map" } else { "" }
}

test "an address is the same asker on the same host, however it's spelled" (
  place: Place,
  is_secure: Bool,
  first: Spelling,
  second: Spelling,
  mention: Spelling,
) {
  load = read_load("""
    url,asked by,start,end
    "{first.of(place, is_secure)}",,0,10
    "{second.of(place, is_secure)}",,10,20
    a.png,"{mention.of(place, is_secure)}",20,30
    b.png,"{mention.of(place, is_secure)}; a.png",30,40
    """)
  expect load.recording.files.map(it => it.askers) == [[], [], [0, 1], [0, 1, 2]]
  expect load.recording.hosts.map(it => it.name) == ["shop.example"] and load.notes == []
}

test "a redirect leads to its target, however that's spelled" (
  place: Place,
  is_secure: Bool,
  target: Spelling,
  request: Spelling,
) {
  load = har_files.load_of([
    Fetch { url: "https://old.example/", redirects_to: target.of(place, is_secure) },
    Fetch { url: request.of(place, is_secure), began: 1000 },
  ])
  expect load.recording.files.map(it => it.askers) == [[], [0]]
}

fn host_names(table: Str) -> List<Text> {
  recording = read_load(table).recording
  recording.downloads.map(it => recording.hosts[it.host].name)
}

test "a row with no host is on the page's, and not on its redirect's" {
  table = """
    url,asked by,start,setup,end
    https://shop.example/,,0,40,100
    https://www.shop.example/,https://shop.example/,100,120,400
    app.js,https://www.shop.example/,400,0,500
    """
  expect host_names(table) == ["shop.example", "www.shop.example", "www.shop.example"]
}

test "a redirect to a path stays on its host" {
  table = "url,asked by,start,end\nhttps://shop.example/,,0,10\n/en/,/,10,20\napp.js,/en/,20,30"
  expect host_names(table) == ["shop.example", "shop.example", "shop.example"]
}

test "an address that begins with a host's name is on that host" {
  load = read_load("""
    url,asked by,start,setup,end
    shop.example/,,0,50,100
    cdn.example/a.js,shop.example/,100,80,300
    cdn.example/b.js,shop.example/,400,0,500
    """)
  expect load.recording.hosts.map(it => it.name) == ["shop.example", "cdn.example"]
  expect timeline.estimate(load, [1]).download_of(2).map(it => [it.start, it.sent, it.end])
    == [400, 480, 580]
}

test "a path is on the page's host, though it has a dot in it" {
  path = each("v1.2/a.js", "../a.js", "/cdn.example/a.js", "a.js", "a.js?from=cdn.example/b")
  expect host_names("url,start,end\n//shop/,0,10\n{path},10,20") == ["shop", "shop"]
}

// The parts of a name between its dots.
table Label | written: Str | can_end_host: Bool {
  empty     | ""           | false
  letter    | "a"          | false
  number    | "12"         | false
  version   | "v1"         | false
  dashed    | "my-js"      | false
  accented  | "é"          | false
  country   | "uk"         | true
  capitals  | "Example"    | true
  cyrillic  | "рф"         | true
}

type Labels = List<Label> where 1 <= it.size <= 3

table Port | written: Str | is_number: Bool {
  absent   | ""           | true
  other    | ":8080"      | true
  word     | ":x"         | false
}

test "an address is read as if it began with // just if its first part looks like a host" (
  labels: Labels,
  port: Port,
  asker_has_slashes: Bool,
) {
  front = labels.map(it => it.written).join(".") + port.written
  url = "{front}/{each("", "js/a.js?v=1", "a.js?via=//b.example/", "via/https://b.example/a.js")}"
  is_host = labels.size > 1 and labels[labels.size - 1].can_end_host and port.is_number
  (row, asker) = match (is_host, asker_has_slashes) {
    (true, true) => (url, "//{url}")
    (true, false) => ("//{url}", url)
    (false, _) => (url, url)
  }

  table = "url,asked by,start,end\n//shop/en,,0,10\n{row},//shop/en,10,20\nb.png,{asker}:12,20,30"
  expect host_names(table) == ["shop", if is_host { front.lower_ascii() } else { "shop" }, "shop"]
  expect read_load(table).recording.files[2].askers == [1]
}

table Scheme | written: Str | is_http: Bool? {
  http       | "http://"    | true
  shouted    | "HTTP://"    | true
  https      | "https://"   | false
  slashes    | "//"         | none
  bare       | ""           | none
}

type Domain = shop | cdn
type PortNumber = Int where it == 80 or it == 443
data Site { scheme: Scheme, domain: Domain, port: PortNumber? }

// With no site, its address is a path.
data Visit { site: Site?, is_cached: Bool }
type Redirects = List<Visit> where it.size <= 2
type Visits = List<Visit> where it.size <= 5

fn Site.written(self) -> Text {
  "{@scheme.written}{@domain.name}.example{@port.map(it => ":{it}") else ""}"
}

// The host's name, and whether it's on http.
fn Site.resolved(self, is_page_http: Bool) -> (Text, Bool) {
  is_http = @scheme.is_http else is_page_http
  port = @port else return ("{@domain.name}.example", is_http)
  ("{@domain.name}.example{if (port == 80) == is_http { "" } else { ":{port}" }}", is_http)
}

test "rows share a host just if they share a scheme, a name and a port" (
  redirects: Redirects,
  page: Visit,
  files: Visits,
) {
  leading = redirects + [page]
  visits = leading + files
  var table = "url,asked by,size,start,duration"
  for id, it in visits {
    asker = if id == 0 { "" } else { "{min(id - 1, redirects.size)}.html" }
    name = "{id}.{if id < leading.size { "html" } else { "png" }}"
    table += "\n{it.site?.written() else ""}/{name},{asker},"
    table += "{if it.is_cached { "cache" } else { "1" }},{10 * id},10"
  }

  home = leading.filter_map(it => it.site).last()?.resolved(false) else (Text("this site"), false)
  hosts = visits.map(it => if it.is_cached {
    (Text("browser cache"), false)
  } else {
    it.site?.resolved(home.1) else home
  })

  expect host_names(table)
    == hosts.map(((name, is_http)) => if is_http and hosts.has((name, false)) {
      "http://{name}"
    } else {
      name
    })
}
