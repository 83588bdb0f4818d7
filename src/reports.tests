// Only this module can build a Report, so other modules' tests get theirs here.
pub fn with_ignored(report: Report, columns: [Text]) -> Report {
  Report { ..report, ignored_columns: columns }
}
