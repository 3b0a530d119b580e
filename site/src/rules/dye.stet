// The colors of poplin that a stack can be made from.
import json { Json }

// `thread` is a shade that matches the cloth, and can still be seen against it.
pub table Dye | color: Literal | thread: Literal | is_light: Bool {
  red         | "#c4182c"      | "#f58b8b"       | false
  maroon      | "#7a1230"      | "#cf7a8e"       | false
  orange      | "#f47b16"      | "#9c4300"       | true
  yellow      | "#fcd01f"      | "#9a7400"       | true
  lime        | "#9ccb2b"      | "#4d7000"       | true
  green       | "#0e8a4c"      | "#8ee0b2"       | false
  turquoise   | "#14b3c4"      | "#04606b"       | true
  blue        | "#1c4fb8"      | "#9db9f5"       | false
  purple      | "#6b2c94"      | "#c9a1e6"       | false
  pink        | "#ec4c92"      | "#ffc2dd"       | true
  white       | "#f8f4ea"      | "#9c947f"       | true
  black       | "#1a171c"      | "#88828f"       | false
}

pub Dye is Json
