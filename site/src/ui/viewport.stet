// The view of the plan. It fits the whole courtyard, until someone pans or zooms.
import browser
import extra/gestures { Motion }
import ../geometry/plane { Point }
import ./camera { Camera, Screen }
import ./document

var screen = Screen { width: 900.0, height: 700.0 }
var chosen: Camera? = none

live current = @chosen else Camera.fitting(document.saved.bounds(), @screen)
pub live pixel = @current.pixel
pub live view_box = @current.view_box(@screen)

pub fn watch_size(element: browser.HTMLElement) {
  browser
    .ResizeObserver(_ => {
      size = element.get_bounding_client_rect()
      if size.width > 0.0 and size.height > 0.0 {
        @screen = Screen { width: size.width, height: size.height }
      }
    })
    .observe(element)
}

pub fn point_under(event: PointerEvent) -> Point { @current.point_under(@screen, event.x, event.y) }

pub fn follow(motion: Motion) { @chosen = @current.following(motion, @screen) }

pub fn zoom(scale: F64) {
  follow(Motion { x: @screen.width / 2.0, y: @screen.height / 2.0, scale })
}

pub fn pan(right: F64, down: F64) { follow(Motion { x: 0.0, y: 0.0, dx: -right, dy: -down }) }

pub fn fit() { @chosen = none }
