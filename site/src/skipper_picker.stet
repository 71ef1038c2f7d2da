// Finds a skipper from an earlier sheet, to save typing their details again.
import text_search
import widgets/combobox
import ../../share/sheet { Sheet }
import ../../src/directory { Known }

pub view SkipperPicker(sheet: Sheet, on.pick: Known) {
  live known = Server.directory.everyone()
  live unlisted = (@known else []).filter(it => not is_on(sheet, it))
  var typed = ""

  if not @unlisted.is_empty() {
    <combobox.Combobox
      aria-label="Find a known skipper"
      placeholder="Find a known skipper by name, boat or port"
      mode={:auto_highlight}
      no_options="Nobody matches, so fill them in below."
      text={@typed}
      options={@unlisted.filter(
        it => text_search.contains("{it.name} {it.boat} {it.port}", @typed)
      )}
      on.input={@typed = value}
      on.pick={
        @typed = ""
        on.pick(value)
      }
    >
      view row(it) {
        "{it.name}, {it.boat}" <span class="muted">" {it.port}"</span>
      }
    </combobox.Combobox>
  }
}

fn is_on(sheet: Sheet, known: Known) -> Bool {
  sheet.skippers.any(it => it.profile.name == known.name and it.profile.boat == known.boat)
}
