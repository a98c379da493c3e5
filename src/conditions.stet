// A write's If-Match and If-None-Match, as RFC 9110 defines them in section 13.1.
//
// The library's `check_preconditions` would also refuse any list of over 2 KB, which is 30 of our
// tags, and a new file that's sent with If-Unmodified-Since.
import error
import server/http { Request }
import ./state { Version }

pub data Conditions { if_match: List<u8>?, if_none_match: List<u8>? }

pub fn of(request: Request) -> Conditions {
  Conditions {
    if_match: request.header_bytes("if-match"),
    if_none_match: request.header_bytes("if-none-match"),
  }
}

// `current` is none if the path is free.
pub fn Conditions.hold_for(self, current: Version?) -> Bool {
  version = current else return @if_match is none
  tag = version.etag()
  if @if_match is some(wanted) and not lists(wanted, tag) { return false }
  unwanted = @if_none_match else return true
  not lists(unwanted, tag) and not lists(unwanted, "W/{tag}")
}

// Another tag may have a comma in it, but no quote, so none of its pieces can pass for this one.
fn lists(header: [u8], tag: Str) -> Bool {
  header == "*".bytes or header.split(',').any(listed => listed.trim() == tag.bytes)
}

pub fn Conditions.check(self, current: Version?) {
  if not @hold_for(current) {
    fail error.new(412, "The file isn't as the request requires.", code: "precondition_failed")
  }
}
