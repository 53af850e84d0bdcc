// What the two input files share: decoding their JSON, and refusing them.
import json { Json }

// Says what's wrong with an input file, in words for the person who wrote it.
pub data Invalid { message: Text }

// `describe` words the error if the source is JSON, but isn't a T.
pub fn decode<T: Json + Owned>(source: [u8], describe: fn(json.Error) -> Text) -> T {
  json.decode_strict<T>(source, accepts_non_finite: false) catch e {
    if e.cause is :not_json and e.offset is some(offset) {
      line = source.first_items(offset).count(byte => byte == '\n') + 1
      fail Invalid { message: "line {line}: this isn't valid JSON" }
    }

    fail Invalid { message: describe(e) }
  }
}
