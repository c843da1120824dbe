// A dialog with a title and a Close button along its top.
import icons
import widgets/dialog { Dialog }
import ./controls { IconButton }

pub view TitledDialog(title: Str, title_id: Literal, on.close, children: view(), ...dialog) {
  <Dialog aria-labelledby={title_id} on.close={on.close()} ...>
    <header>
      <h2 id={title_id}>{title}</h2>
      <IconButton label="Close" icon={icons.x} on.click={on.close()}/>
    </header>
    children()
  </Dialog>
}
