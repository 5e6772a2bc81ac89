// Says when the player's moves aren't saved. It takes up room of its own, so it covers nothing and
// needs no dismissing.
import ../play

pub view SaveNotice() {
  if play.has_unsaved_moves {
    <p id="save-notice" role="alert" on.mount={Window.scroll_into_view("save-notice")}>
      <b>"This game isn’t saved."</b>
      " The browser’s storage may be full or blocked, and a reload would lose your latest moves."
    </p>
  }
}
