// Says when the player's moves aren't saved, or were lost. It takes up room of its own, so it
// covers nothing and needs no dismissing.
import ../play

pub view SaveNotice() {
  if play.has_unsaved_moves {
    <Notice headline="This game isn’t saved.">
      "The browser’s storage may be full or blocked, and a reload would lose your latest moves."
    </Notice>
  } else if play.has_lost_moves {
    <Notice headline="This tab’s unsaved moves were lost.">
      "Another tab saved a move, so this is the season that it saved."
    </Notice>
  }
}

view Notice(headline: Str, children: view()) {
  <p id="save-notice" role="alert" on.mount={Window.scroll_into_view("save-notice")}>
    <b>{headline}</b> " " children()
  </p>
}
