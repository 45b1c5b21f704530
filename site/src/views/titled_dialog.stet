import icons { Icon }
import widgets/dialog { Dialog }
import ./words { Words }

// The button that closes it comes last, so that the focus starts in the first field.
pub view TitledDialog(title: Str, on.close, children: view()) {
  <Dialog aria-label={title} class="titled" on.close={on.close()}>
    <h2><Words text={title}/></h2>
    children()
    <button class="ghost icon close" aria-label="Cancel" on.click={on.close()}>
      <Icon name={icons.x}/>
    </button>
  </Dialog>
}
