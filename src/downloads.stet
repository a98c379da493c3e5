// Sends a version's contents. The library gives them an ETag of its own, which a write has no way
// to work out, so a write's conditions use `Version.etag` instead.
import server/attachments
import server/http { Request }
import ./state { Version, database }

pub fn send(request: Request, version: Version, edit out: http.Stream) {
  (whole, name) = version.path.cut_last('/')
  folder = database.upload_folder()
  media_type = "application/octet-stream"
  attachments.send(request, folder, version.contents, media_type, name else whole, edit out)
}
