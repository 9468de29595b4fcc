// The rules that a learner can have the wizard skip, to see what each is for.

pub type Rule =
  | write_ahead  // A page is written only after the records of its changes.
  | commit       // A commit is announced only once its record is in storage.
  | redo         // Waking repeats the changes that the pages lack.
  | undo         // Waking takes back the changes of unfinished spells.

pub Rule is Shown {
  fn text(self) -> Text { @name.replace("_", "-") }
}

// If it were a plain choice, the command line would accept "write_ahead" too.
pub Rule is FromText {
  misfit = "has to be one of write-ahead, commit, redo, undo"

  fn read(text: Str) -> Rule? { Rule.all.first_where(rule => "{rule}" == text) }
}
