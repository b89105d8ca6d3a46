// How the large test and the slow one fail, since a built program has no `expect`.

pub data Failed { what: Text }

pub fn confirm(holds: Bool, what: Str) {
  if not holds { fail Failed { what } }
}
