// Where the computer's keys go.
import browser

// The letter keys play only once the text field has given them up.
pub fn move_to_stage() {
  stage = document.get_element_by_id("stage") else panic("the stage is always drawn")
  stage.focus(prevent_scroll: true)
}
