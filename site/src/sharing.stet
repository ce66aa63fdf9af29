// A link that holds the whole family. It's all after the #, which a browser sends to no server.
import browser
import codec
import json
import router
import unicode
import widgets/toasts
import ./family { Family }
import ./replacing
import ./reunion
import ./wording

const marker = "family="

pub action copy_link() {
  skip if running

  packed = codec.base64_url(json.encode(reunion.family.without_edition()))
  if await Clipboard.write("{window.origin}{router.url.cut('#').0}#{marker}{packed}") {
    held = if reunion.family.marks.is_empty() {
      "names and years"
    } else {
      "names, years and marks"
    }

    toasts.show("Link copied. Anyone who has it can see these {held}.")
  } else {
    toasts.show(
      "This browser wouldn't copy the link. Download the list instead. {wording.only_a_link_keeps_marks}",
      kind: :error,
    )
  }
}

// The link is taken out of the address afterward, so that a reload doesn't undo later changes.
task open_shared_family {
  restart on router.fragment()

  packed = copy (router.fragment().strip_prefix(marker) else return)

  // A link that's pasted into an open tab arrives as Back does, which would decline the question.
  // So let that event finish first.
  await sleep(0s)
  if unpack(packed) is some(shared) {
    _ = await replacing.replace_family(shared)
  } else {
    toasts.show("That link is damaged or cut short. Ask for it again.", kind: :error)
  }

  router.replace("#")
}

// Impossible dates are let in, to be mended on the platform. A nameless relative can only be
// damage.
fn unpack(packed: Str) -> Family? {
  bytes = try codec.from_base64(packed)
  shared = try json.try_decode<Family>(try bytes.utf8())
  if shared.people.any(person => unicode.trim(person.name).is_empty()) { none } else { shared }
}
