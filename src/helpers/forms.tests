// Builds the upload form out of its parts, which are joined with `+`, and sends it.
import multipart
import server/scenarios { Reply, TestClient }
import ./recordings { passing }

// The text fields that every form needs. `rate` is in minutes.
pub fn fields(
  string: Str,
  rate: Str,
  end_volts: Str = "1.75",
  interval_seconds: Str = "60",
) -> List<multipart.Part> {
  [
    :field("string", string),
    :field("rate_minutes", rate),
    :field("end_volts", end_volts),
    :field("interval_seconds", interval_seconds),
  ]
}

pub fn jars(count: Str) -> List<multipart.Part> { [:field("jars", count)] }

pub fn at_load(amps: Str = "100", column: Str = "amps") -> List<multipart.Part> {
  [:field("load_amps", amps), :field("load_column", column)]
}

pub fn ignoring(columns: Str) -> List<multipart.Part> { [:field("ignore_columns", columns)] }

pub fn file(recording: [u8]) -> List<multipart.Part> {
  [:file("recording", "log.csv", "text/csv", recording)]
}

// A whole form, for a scene that just needs some test to be saved.
pub fn passing_form(string: Str) -> List<multipart.Part> {
  fields(string, rate: "3") + file(passing)
}

pub fn upload(client: TestClient, site: Str, parts: [multipart.Part]) -> Reply {
  form = multipart.encode(parts) catch _ { panic("the test wrote a bad form") }
  client.with_header("content-type", form.content_type)
    .call_with_bytes("POST", "{site}/tests", form.body)
}
