// How the programs in this folder report a wrong answer.

pub type WrongAnswer { what: Text }

pub WrongAnswer is Shown {
  fn text(self) -> Text { @what }
}

pub fn check(holds: Bool, what: Str) {
  if not holds { fail WrongAnswer { what } }
}
