// Sends a version's contents. `attachments.send` would give them an ETag of its own, which a write
// has no way to work out.
import error
import server/blobs
import server/http { Request }
import ./state { Version, database }

const not_cached = "private, no-store"

pub fn send(request: Request, version: Version, edit out: http.Stream) {
  // A range that doesn't name its version could join two of them, so it gets the whole file.
  is_resumed = request.header_bytes("if-range") is not none
    or request.header_bytes("if-match")?.contains(version.etag()) == true
  size = version.size()
  current = http.Version {
    tag: version.contents.sha256,
    size: if is_resumed { size } else { none },
  }

  outcome = request.check_preconditions(current)
  (from, upto) = match outcome {
    :full => (0, size)
    :partial(first, end) => (first, end)
    :not_modified =>
      return out.send(outcome.empty_response(current).header("cache-control", not_cached))
    :precondition_failed => fail error.new(412, "the version doesn't match", code: "bad_condition")
    :unsatisfiable => {
      refusal = error.new(416, "the requested range is outside the resource")
      return out.send(http.coded_errors(request, refusal).header("content-range", "bytes */{size}"))
    }
  }

  out.send_with(head_of(version), body => {
    if outcome is :full { body.set_length(size) } else { body.set_range(from, upto, size) }
    blobs.read(database.upload_folder(), version.contents.blob, from, upto, it => body.add(it))
  })
}

fn head_of(version: Version) -> http.Response {
  (whole, name) = version.path.cut_last('/')
  http.user_file_download("application/octet-stream", name else whole, [])
    .header("cache-control", not_cached)
    .header("accept-ranges", "bytes")
    .header("etag", version.etag())
}
