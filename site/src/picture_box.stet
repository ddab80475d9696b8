// The box that holds the picture, whether that shows a round or the draft.

const id = "picture"

pub view PictureBox(children: view(), ...div) {<div id={id} ...>children()</div>}

// This scrolls nothing if the whole picture is already on the screen.
pub fn bring_into_view() { Window.scroll_into_view(id) }
