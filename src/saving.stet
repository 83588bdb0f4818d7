// Saves a graded test and its recording together.
import error
import server/attachments
import server/http { SignedIn }
import server/rules
import ./access
import ./reports { agrees_with, Report }
import ./state { database, Test }
import ./upload_form { Declared }
import ./views { TestView }

pub data Saved { view: TestView, is_new: Bool }

// A client that got no reply sends its form again, so a repeat gets the first test and adds
// nothing. `recording` gives the file a piece at a time.
pub fn save(
  caller: SignedIn<Text>,
  site: Str,
  declared: Declared,
  report: Report,
  recording: fn() -> List<u8>? fails error.Error,
) -> Saved {
  proved require agrees_with(report, declared.setup) and report.outcome.corrected <= 200

  attachments.create(
    rules.caller(caller),
    site,
    database.upload_folder(),
    upload_form.max_bytes,
    () => recording(),
    database,
    (state, tx, file) => {
      viewer = access.writer_for(state, tx, site)  // They may have been removed meanwhile.
      test = Test(tx, declared.string, declared.setup, report, file)
      if state.find_repeated(site, test) is some(first_id) {
        first = viewer.test(state, first_id)
        return Saved { view: views.of_test(site, first_id, first), is_new: false }
      }

      id = tx.new_id()
      state.add_test(site, id, test)
      Saved { view: views.of_test(site, id, test), is_new: true }
    },
  )
}
