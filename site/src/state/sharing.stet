// Puts the measurements in a link. They go after its #, which a browser doesn't send to any server.
import browser
import codec
import json
import router
import widgets/toasts
import ../rules/home_and_sofa { Project }
import ./project

const prefix = "plan="

// A plan from a link, which waits here if it would replace someone's own.
pub var offered: Project? = none

fn address_without_plan() -> Text { window.location.href.cut('#').0 }

pub action copy_link() {
  skip if running

  link = "{address_without_plan()}#{prefix}{codec.base64(json.encode(project.current))}"
  if await Clipboard.write(link) {
    toasts.show("Copied a link to this home and sofa.", kind: :success)
  } else {
    toasts.show("This browser wouldn’t copy the link.", kind: :error)
  }
}

fn decode(text: Str) -> Project? {
  bytes = try codec.from_base64(text)
  json.try_decode<Project>(try bytes.utf8())
}

task open_link {
  restart on router.fragment()

  fragment = router.fragment()
  encoded = fragment.strip_prefix(prefix) else return
  if decode(encoded) is some(shared) {
    @offered = shared
    if project.is_untouched or shared == project.current { answer_offer(true) }
  } else {
    toasts.show("That link is damaged, so its plan couldn’t be opened.", kind: :error)
  }

  // Otherwise a reload would open it again, over any changes.
  router.replace("#")
}

pub fn answer_offer(is_accepted: Bool) {
  if is_accepted and @offered is some(shared) { project.replace_all(shared) }
  @offered = none
}
