// Reports a script's checks, and fails at the first that's wrong.

pub data Wrong { what: Text }

pub fn check(what: Str, is_right: Bool) {
  if not is_right { fail Wrong { what } }
  Console.print("ok: {what}")
}
