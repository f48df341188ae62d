// The buttons at the end of a sailor's row. While a row is picked up, extra/sortable takes any
// click in its lists as that row's new place, so this keeps the buttons' own clicks from it.
import browser
import page

// A press that slips off its button ends in a click on the row.
var was_pressed = false

fn is_on_a_button(event: Event) -> Bool {
  event.target?.as<browser.Element>()?.closest(".row-buttons") is not none
}

fn is_a_row_held() -> Bool { page.exists(".boats [aria-pressed=true]") }

// The list has no call for this, but does it at a click outside. It then scrolls to the row, which
// would take the button away from under the pointer.
action put_back() {
  restart if running

  (left, top) = (window.scroll_x, window.scroll_y)
  Window.click_match("main", 0)
  _ = await Window.next_frame()
  window.scroll_to(left, top)
}

pub view RowButtons(children: view()) {
  // If the list heard of the press, the click that follows would go to the list itself.
  <div class="row-buttons" on.pointerdown={if is_a_row_held() { event.stop_propagation() }}>
    children()
  </div>
}

// The list hears a click before the button does, and this hears it sooner still. It can't be done
// at the press, since the rows may shift as one goes back, and bring another button under a finger.
task hear_clicks_first {
  window.on_pointerdown(press => @was_pressed = is_on_a_button(press), capture: true)
  window.on_click(click => {
    is_for_a_button = @was_pressed or is_on_a_button(click)
    @was_pressed = false
    if is_for_a_button and is_a_row_held() { put_back() }
  }, capture: true)
}
