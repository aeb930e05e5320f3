// Passing a home-made class on to a friend.
import browser
import widgets/toasts
import ./rules/catalogue { ClassId }
import ./rules/home_made { HomeMade }

pub action copy_link(class: HomeMade) {
  restart if running

  link = "{window.origin}{window.location.pathname}?class={ClassId.made(class).code()}"
  if await Clipboard.write(link) {
    toasts.show("Link copied.", kind: :success, duration: 3s)
  } else {
    toasts.show("This browser wouldn't copy it. While you play the class, its address is the link.")
  }
}
