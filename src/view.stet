// What the screen shows, and what each key does.
import extra/term_ui as ui
import ./change { becomes, one_of, spell }

pub fn show(words: [Text]) {
  softening = becomes("k", "c", right: one_of("i"))
  ui.panel("Words", height: :fill, () => {
    for word in words { ui.label("{word} → {spell(softening.apply(word))}") }
  })

  if ui.is_pressed(:escape, help: "leave") { ui.quit() }
  ui.key_help()
}
