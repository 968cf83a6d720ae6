// What the screen shows, and what each key does.
import extra/term_ui as ui
import ./trials { Trial }

pub fn show(trial: Trial) {
  ui.row(
    height: :fill,
    () => for ring in trial.rings {
      ui.panel(
        "Ring {ring.name}",
        width: :fill,
        () => for run in ring.runs {
          ui.label("{run.class} {run.height.short} {run.number} {run.dog} · {run.handler}")
        },
      )
    },
  )

  if ui.is_pressed(:char('q'), help: "quit") { ui.quit() }
  ui.key_help()
}
