// What the two input files share: decoding their JSON, and refusing them.
import json { Json }

pub type File = ship | plan

// Says what's wrong with an input file, in words for the person who wrote it.
pub data Invalid { file: File, message: Text }

pub fn Invalid.describe(self) -> Text { "in the {@file.name}'s file, {@message}" }

// What a message calls the step at this index. It counts from 1, as the report does.
pub fn step_at(index: Int) -> Text { "step {index + 1}" }

// `describe` words the error if the source is JSON, but isn't a T.
pub fn decode<T: Json + Owned>(file: File, source: [u8], describe: fn(json.Error) -> Text) -> T {
  json.decode_strict<T>(source, accepts_non_finite: false) catch e {
    if e.cause is :not_json and e.offset is some(offset) {
      line = source.first_items(offset).count(byte => byte == '\n') + 1
      fail Invalid { file, message: "line {line}: this isn't valid JSON" }
    }

    fail Invalid { file, message: describe(e) }
  }
}
