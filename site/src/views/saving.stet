// The warning that the board isn't saved.
import icons { Icon }
import ../saved_board

pub view UnsavedWarning() {
  if saved_board.is_unsaved {
    <p class="unsaved" role="alert">
      <Icon name={icons.triangle_alert}/>"The board isn't saved on this device."
    </p>
  }
}
