// Sorts the columns that follow `temperature_c` into jars and the rest.

pub type BadColumns = missing(Text) | no_jar

// `jars` has the position in `names` of each jar.
pub type Columns {
  pub readonly names: List<Text>,
  pub readonly jars: List<Size>,
  pub readonly ignored: List<Text>,
}
  claim @jars.size > 0 and every at in @jars { at < @names.size }

pub fn Columns.new(names: [Text], ignored: [Text]) -> Columns {
  if ignored.first_where(name => not names.has(name)) is some(name) {
    fail BadColumns.missing(name)
  }

  var jars = List<Size>()
  for at, name in names {
    if not ignored.has(name) { jars.push(at) }
  }

  if jars.is_empty() { fail BadColumns.no_jar }
  Columns { names, jars, ignored: names.filter(name => ignored.has(name)) }
}

pub fn Columns.jar_names(self) -> List<Text> { @jars.map(at => @names[at]) }

pub fn Columns.is_last_ignored(self) -> Bool { @ignored.last() == @names.last() }
