// The author's menu, for renaming or deleting a language.
import calls
import editing { Draft }
import icons { Icon }
import router
import widgets/dialog
import widgets/menus
import ../../src/languages { Summary }
import ./layout { DialogButtons, Field, FormDialog }

pub view LanguageMenu(summary: Summary) {
  live decision = calls.deciding_on(summary.details)
  var is_editing = false

  fn delete() {
    if await dialog.confirm(
      "Delete {summary.details.name}?",
      detail: "Its words, sound changes and answers will be gone for good, for you and your collaborators.",
      accept: "Delete",
      is_destructive: true,
    ) {
      await Server.languages.delete(summary.id, @decision.seen)
      router.push("/")
    }
  }

  <menus.Menu class="ghost icon" aria-label="Language options">
    view label() { <Icon name={icons.ellipsis}/> }
    <menus.MenuItem on.click={@is_editing = true}>"Edit name and description"</menus.MenuItem>
    <menus.MenuItem on.click={await delete()}>"Delete language"</menus.MenuItem>
  </menus.Menu>
  if @is_editing {
    <DetailsEditor summary={summary} on.close={@is_editing = false}/>
  }
}

view DetailsEditor(summary: Summary, on.close) {
  var draft = Draft.of(summary.details)

  <FormDialog aria-label="About this language" on.close={on.close()}>
    <form
      edits={edit @draft}
      key={summary.id}
      on.submit={
        await Server.languages.describe(summary.id, form)
        await on.close()
      }
    >
      <h2>"About this language"</h2>
      <Field label="Name" value={edit @draft.name} required autofocus autocomplete="off"/>
      <Field label="Description (optional)" value={edit @draft.description} autocomplete="off"/>
      <DialogButtons label="Save" on.cancel={on.close()}/>
    </form>
  </FormDialog>
}
