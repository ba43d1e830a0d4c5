// Arguments such as the /dev/fd/63 that a shell makes of <(command). What one attempt has read from
// such a descriptor, the next would miss.
import exec

// Returns the first of the command's arguments that names a descriptor.
pub fn first_named(command: exec.Command) -> Text? {
  claim (result is not none) == is_any_named(command)

  for index, word in command.words() {
    if index > 0 and is_named_by(word) { return word }
  }

  none
}

// The first word is the program, which isn't an argument.
pub spec fn is_any_named(command: exec.Command) -> Bool {
  any index in 1..command.words().size { is_named_by(command.words()[index]) }
}

fn is_named_by(argument: Str) -> Bool {
  is_path(argument) or argument.cut('=').1 is some(value) and is_path(value)
}

// Whether this is the path of a descriptor above 2. Its number may be too long for an Int.
fn is_path(text: Str) -> Bool {
  digits = text.strip_prefix("/dev/fd/") else text.strip_prefix("/proc/self/fd/") else return false
  significant = digits.bytes[digits.skip(0, "0")..]
  digits.bytes.all(byte => byte.is_digit()) and significant is not [] | ['1'] | ['2']
}
