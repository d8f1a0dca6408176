// What a file's address says about it. People paste bare names and addresses with spaces, which a
// strict parser would refuse, and nothing here is ever fetched.
import unicode
import ./recording { Kind }

// Where an address connects. The name is lowercase, and has its port unless that's the default.
pub data Origin { name: Text, is_http: Bool = false }

// It's none for a name such as "app.js" or "/img/logo.png". An address that says neither http nor
// https takes its page's scheme.
pub fn origin(url: Str, is_page_http: Bool = false) -> Origin? {
  (scheme, rest) = try split_scheme(url)
  is_http = scheme == "http:" or (is_page_http and scheme != "https:")
  authority = rest.cut('/').0
  host = authority.cut_last('@').1 else authority
  name = (host.strip_suffix(if is_http { ":80" } else { ":443" }) else host).lower_ascii()
  if name.is_empty() { none } else { Origin { name, is_http } }
}

// The host's name, which is empty if there's none, and the path.
pub fn split_host(url: Str) -> (Text, Text) {
  (_, rest) = split_scheme(url) else return ("", without_query(url))
  (origin(url)?.name else "", "/{rest.cut('/').1 else ""}")
}

// The scheme is lowercase and has its colon, unless it's empty. The rest begins with the host. It's
// none for an address with no host.
fn split_scheme(url: Str) -> (Text, Str)? {
  plain = without_query(url)
  (front, some(rest)) = plain.cut('/') else return none
  if looks_like_host(front) { return ("", plain) }
  if not front.is_empty() and not front.ends_with(":") { return none }
  (front.lower_ascii(), try rest.strip_prefix("/"))
}

// It ends in a dot and two or more letters, with or without a port.
fn looks_like_host(front: Str) -> Bool {
  (ending, port) = (front.cut_last('.').1 else return false).cut(':')
  ending.char_count() >= 2
    and ending.chars.all(unicode.is_letter)
    and (port else "0").bytes.parse_digits(10) is not none
}

fn without_query(url: Str) -> Str { url.cut('#').0.cut('?').0 }

// Every spelling of an address has the same normal form, so compare addresses by this.
pub fn normal(url: Str) -> Text {
  (host, path) = split_host(url)
  front = if host.is_empty() { "" } else { "{split_scheme(url)?.0 else ""}//{host}" }
  front + path + (query(url).map(it => "?{it}") else "")
}

// The last part of the path, or the host for a home page.
pub fn short_name(url: Str) -> Text {
  (host, path) = split_host(url)
  if path.split('/').list().last_where(part => not part.is_empty()) is some(name) { return name }
  if host.is_empty() { url } else { host }
}

pub fn query(url: Str) -> Str? { url.cut('#').0.cut('?').1 }

// Reads a browser's name for a kind of file, or an extension.
pub table kind_named(word: Str) -> Kind? {
  "document" or "html" or "htm" or "iframe"    => :document
  "stylesheet" or "style" or "css"             => :style
  "script" or "javascript" or "js" or "mjs"    => :script
  "font" or "woff2" or "woff" or "ttf" or "otf" => :font
  "image" or "img" or "png" or "jpg" or "jpeg" => :image
  "gif" or "svg" or "webp" or "avif" or "ico"  => :image
  "media" or "video" or "audio" or "mp4" or "webm" => :media
  "data" or "fetch" or "xhr" or "json" or "ping" => :data
  else                                         => none
}

pub fn kind_by_extension(url: Str) -> Kind? {
  (_, path) = split_host(url)
  kind_named((try path.cut_last('.').1).lower_ascii())
}

expect split_host("https://CDN.example:8443/a/b.js?v=//2") == ("cdn.example:8443", "/a/b.js")
expect split_host("//cdn.example") == ("cdn.example", "/")
expect split_host("img//logo.png") == ("", "img//logo.png")
expect short_name("https://shop.example/") == "shop.example"
expect short_name("https://shop.example/sale/#top") == "sale"
expect short_name("hero photo.jpg") == "hero photo.jpg"
expect short_name("/") == "/"
expect query("/a.js?v=4?5#top") == "v=4?5" and query("/a.js#top?v=4") is none
expect kind_by_extension("/Site.CSS?v=1.2") == :style
expect kind_by_extension("https://example.js/") is none
