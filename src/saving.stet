// Saves a graded test and its recording together.
import file_changes { Spool }
import server/attachments
import server/http { SignedIn }
import server/rules
import ./access
import ./reports { agrees_with, Report }
import ./state { database, Test }
import ./upload_form { next_from_spool, Declared }
import ./views { TestView }

pub data Saved { view: TestView, is_new: Bool }

// A client that got no reply sends its form again, so a repeat gets the first test and adds
// nothing.
pub fn save(
  caller: SignedIn<Text>,
  site: Str,
  declared: Declared,
  report: Report,
  edit spool: Spool,
) -> Saved {
  proved require agrees_with(report, declared.setup) and report.outcome.corrected <= 200

  var at: Size = 0
  attachments.create(
    rules.caller(caller),
    site,
    database.upload_folder(),
    upload_form.max_bytes,
    () => next_from_spool(edit spool, edit at),
    database,
    (state, tx, file) => {
      viewer = access.writer_for(state, tx, site)  // They may have been removed meanwhile.
      test = Test(tx, declared.string, declared.setup, report, file)
      if state.find_repeated(site, test) is some(first_id) {
        first = viewer.test(state, first_id)
        return Saved { view: views.of_test(site, first_id, first), is_new: false }
      }

      id = tx.new_id()
      state.add_test(site, id, test)
      Saved { view: views.of_test(site, id, test), is_new: true }
    },
  )
}
