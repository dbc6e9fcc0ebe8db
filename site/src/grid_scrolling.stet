// Stops the grid from scrolling when the member hasn't asked it to.
import browser

// The cursor scrolls to wherever it's sent. Call this first, and it scrolls the page and the grid
// back before that's painted.
pub action keep_scroll_position() {
  overlap if running

  scrolled =
    document.query_selector_all("html, .volumes").map(it => (it, it.scroll_left, it.scroll_top))
  await next_draw()
  for (element, left, top) in scrolled { element.scroll_to(left, top) }
}

// The first press makes the grid take the focus, which would scroll the cell from under the
// pointer.
pub fn focus_in_place_when_pressed(element: HTMLElement) {
  element.on_pointerdown(
    _ => element.query_selector("[role=grid]")?.focus(prevent_scroll: true),
    capture: true,
  )
}
