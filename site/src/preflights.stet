// Which request a CORS preflight was sent for. Neither a HAR file nor a table says so.
import ./address
import ./download { Download }
import ./recording { Recording }

// Of the `requests` for a preflight's address, its own is the one that began nearest to it, or the
// earlier in a tie. Each is given by its position.
pub fn request_of(preflight: Size, requests: [Size], began: fn(Size) -> F64) -> Size? {
  requests.min_by(it => ((began(it) - began(preflight)).abs(), began(it)))
}

// A preflight for this request that was under way between its discovery and its going out.
pub fn awaited_by(request: Download, recording: Recording) -> Download? {
  (files, downloads) = (recording.files, recording.downloads)
  url = address.normal(files[request.file].url)
  alike = downloads.filter(it => address.normal(files[it.file].url) == url)
  requests = alike.map(it => it.file).filter(id => not files[id].is_preflight)
  alike
    .filter(
      it => files[it.file].is_preflight and it.found < request.sent and request.found < it.end
    )
    .filter(it => request_of(it.file, requests, id => F64(downloads[id].found)) == request.file)
    .max_by(it => it.end)
}
