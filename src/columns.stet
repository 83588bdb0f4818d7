// Sorts the columns that follow `temperature_c` into jars and the rest.

pub type BadColumns = missing(Text) | no_jar

// `jars` and `load` are positions in `names`.
pub type Columns {
  pub readonly names: List<Text>,
  pub readonly jars: List<Size>,
  pub readonly load: Size?,
  pub readonly ignored: List<Text>,
}
  claim @jars.size > 0 and every at in @jars { at < @names.size }
  claim if @load is some(at) { at < @names.size }

pub fn Columns.new(names: [Text], load_name: Str?, ignored: [Text]) -> Columns {
  var load: Size? = none
  if load_name is some(name) { load = names.find(name) else fail BadColumns.missing(name) }
  if ignored.first_where(name => not names.has(name)) is some(name) {
    fail BadColumns.missing(name)
  }

  var jars = List<Size>()
  for at, name in names {
    if at != load and not ignored.has(name) { jars.push(at) }
  }

  if jars.is_empty() { fail BadColumns.no_jar }
  Columns { names, jars, load, ignored: names.filter(name => ignored.has(name)) }
}

pub fn Columns.jar_names(self) -> List<Text> { @jars.map(at => @names[at]) }

pub fn Columns.is_last_ignored(self) -> Bool { @ignored.last() == @names.last() }

pub fn Columns.is_load_last(self) -> Bool { @load == @names.size - 1 }
