// Sorts the columns that follow `temperature_c` into jars and the rest.
import ./refusals { Reason }

// `jars` and `load` are positions in `names`.
pub type Columns {
  pub readonly names: List<Text>,
  pub readonly jars: List<Size>,
  pub readonly load: Size?,
  pub readonly ignored: List<Text>,
}
  claim @jars.size > 0 and every at in @jars { at < @names.size }
  claim if @load is some(at) { at < @names.size }

spec fn is_jar(names: [Text], at: Int, load_name: Str?, ignored: [Text]) -> Bool {
  0 <= at < names.size and names[at] != load_name and not ignored.has(names[at])
}

pub fn Columns.new(names: [Text], load_name: Str?, ignored: [Text]) -> Columns {
  // It's refused exactly when a name is missing, or no jar is left.
  claim fails
    == ((load_name is some(name) and not names.has(name))
      or (any name in ignored { not names.has(name) })
      or (every at in 0..names.size { not is_jar(names, at, load_name, ignored) }))

  // Every column is a jar, in the header's order, unless the form names it.
  claim if succeeds {
    result.names == names
      and result.jars.map(at => Int(at))
        == range_list(0, names.size).filter(at => is_jar(names, at, load_name, ignored))
      and result.load == (if load_name is some(name) { names.find(name) } else { none })
      and result.ignored == names.filter(name => ignored.has(name))
  }

  var load: Size? = none
  if load_name is some(name) {
    load = names.find(name) else fail Reason.no_such_column(name)
  }

  if ignored.first_where(name => not names.has(name)) is some(name) {
    fail Reason.no_such_column(name)
  }

  var jars = List<Size>()
  for at, name in names {
    if name != load_name and not ignored.has(name) { jars.push(at) }
  }

  if jars.is_empty() { fail Reason.bad_header(:no_jar_left) }
  Columns { names, jars, load, ignored: names.filter(name => ignored.has(name)) }
}

pub fn Columns.jar_names(self) -> List<Text> {
  claim result.size == @jars.size and every i, at in @jars { result[i] == @names[at] }

  @jars.map(at => @names[at])
}

pub fn Columns.is_last_ignored(self) -> Bool { @ignored.last() == @names.last() }

pub fn Columns.is_load_last(self) -> Bool { @load == @names.size - 1 }
