import ../edits
import ../rules/heading { Heading }
import ../rules/name { Name }
import ../rules/pages { Pages }
import ./entry_form { EntryForm }
import ./titled_dialog { TitledDialog }

pub view AddDialog(parent: Heading?, on.close) {
  title = if parent is some(above) {
    "New subheading of “{above.title()}”"
  } else {
    "New main heading"
  }

  <TitledDialog title={title} on.close={on.close()}>
    <EntryForm
      parent={parent}
      name={Name { text: "" }}
      pages={Pages()}
      button="Add"
      on.save={
        edits.add(parent, value.name, value.pages)
        on.close()
      }
    />
  </TitledDialog>
}
