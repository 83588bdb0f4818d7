// How the name of a string or a column is read.
import unicode

// A pasted name often brings a no-break or zero-width space, which `Str.trim` would keep. It would
// then look like the name without it, but be another.
pub fn trim(name: Str) -> Str { unicode.trim_where(name, char => "{char}".is_blank()) }
