// For tests that have no server to sign anyone in.
pub fn as_visible(code: Str, program: Program) -> Visible { Visible { code, program } }
