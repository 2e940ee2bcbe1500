// The dialog that Ctrl-T opens, which sets the sum and "Capitals only".
import extra/term_ui as ui
import /src/app { App, SchemeForm }
import /src/checksum { Scheme, Sum }
import ./widgets { alarm, key_help, muted }

pub fn show(edit app: App, opened: SchemeForm) {
  var form = copy opened
  ui.dialog("scheme", "How does the magazine add up a line?", width: :fixed(66), gap: 1, () => {
    ui.tabs("sum", Sum.all.map(sum => sum.title), edit form.sum)
    ui.text(sum_help(Sum.all[form.sum]), style: muted)
    var is_submitted = false
    ui.row(gap: 1, () => {
      ui.label("Modulus")
      is_submitted = ui.text_input("modulus", edit form.modulus, width: :fixed(8))
      ui.checkbox("spaces", "Spaces count", edit form.counts_spaces)
      ui.checkbox("capitals", "Capitals only", edit form.is_capitals_only)
    })

    app.dialog = :scheme(form)

    if form.scheme() is some(scheme) {
      trial(app, scheme)
      if ui.is_pressed(:enter) or is_submitted { app.set_scheme(scheme) }
    } else {
      ui.label("The modulus has to be from 2 to {checksum.max_modulus}.", style: alarm)
    }

    key_help([
      ("←→", "sum"),
      ("Tab", "next"),
      ("Space", "tick"),
      ("Enter", "use this"),
      ("Esc", "back"),
    ])
    if ui.is_pressed(:escape) { app.dialog = none }
  })
}

table sum_help(sum: Sum) -> Str {
  :simple   => "Adds the characters' codes. It can't notice a swap."
  :weighted => "Adds each character's code times its position."
}

// The right scheme is the one under which the lines pass.
fn trial(app: App, scheme: Scheme) {
  if app.line_count() == 0 {
    return ui.label("Not sure? Type a few lines, and then compare with Ctrl-T.")
  }

  passing = app.survey.listing.lines.count(line => line.entry.status(scheme) is :verified)
  ui.label("This would verify {passing} of {app.line_count().with_noun("line", "lines")}.")
}
