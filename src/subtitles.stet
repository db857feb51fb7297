// What she has said so far, under the studio.
import extra/term_ui as ui
import extra/tui { Style }
import ./broadcast { Broadcast }
import ./stage

pub fn draw(show: Broadcast) {
  // `follows_end` opens them at their end, as after the craft book, and keeps them there.
  ui.scroll_list("subtitles", show.lines.size, follows_end: true, takes_focus: false, at => {
    remark = show.lines[at].remark
    is_latest = at == show.lines.size - 1
    ui.row(() => {
      ui.label(if is_latest { stage.presenter_icon } else { "" }, width: :fixed(3))
      ui.text(remark.text, style: Style { bold: is_latest, dim: not is_latest }, width: :fill)
    })
  })

  // It lets go once the player scrolls up, so a new line has to bring them back.
  if ui.has_changed("lines said", "{show.lines.size}") {
    ui.scroll_to("subtitles", show.lines.size)
  }
}
