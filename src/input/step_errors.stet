// Rewords the JSON reader's errors inside a plan's steps, to place them as the report would.
import json
import ./reading { step_at }

// The reader's own path counts from 0 and hides the hold, so this finds the hold in `source`, the
// file's bytes. For a value that's null, these paths give these messages:
//
//   steps[1].manifest.*           step 2, hold 'Middle': is null
//   steps[1].manifest.*, line 7   step 2, hold 'Middle', line 7: is null
//   steps[0].name                 step 1, name: is null
//   water_density                 none, since it isn't in a step
pub fn describe_in_step(error: json.Error, source: [u8]) -> Text? {
  // The logged path holds no name from the file, so none can pass for a step. But for text that
  // isn't Unicode, it's just "*".
  path = if error.logged_path().starts_with("*") { error.path[..] } else { error.logged_path() }
  (index, some(rest)) = (try path.strip_prefix("steps[")).cut(']') else return none
  within = if rest.strip_prefix(".manifest.*") is some(line) {
    ", hold '{try name_before(source, try error.offset)}'{line}"
  } else {
    rest.replace(".", ", ")
  }

  "{step_at(try index.to_int())}{within}: {error.reason}"
}

// Returns the name of the member whose value starts at `offset`. In `{"Aft": 1, "No. \"2\"": -1}`,
// that's `No. "2"` for the offset of -1. An error's own path would cut a long name short, and leave
// its escapes in.
fn name_before(source: [u8], offset: Size) -> Text? {
  written = (try source.first_items(offset).trim_end().strip_suffix(":")).trim_end()

  // That ends with the name's closing quote. Any quote inside the name follows a backslash.
  for start in reverse 1..written.size - 1 {
    if written[start] == '"' and written[start - 1] != '\\' {
      return json.unquote(try written[start..].utf8())
    }
  }

  none
}
