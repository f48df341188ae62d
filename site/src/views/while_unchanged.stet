// Keeps a dialog open only while the thing that it edits is as the dialog found it. A form holds
// the values that it began with, and would otherwise save them over another tab's change.
import widgets/toasts

pub view WhileUnchanged<T: Copy + Equal + Owned>(subject: T, children: view(), on.close) {
  var as_found = subject

  task close {
    run while subject != @as_found

    toasts.show("That was changed in another tab, so nothing was saved here.", kind: :warning)
    on.close()
  }

  if subject == @as_found { children() }
}
