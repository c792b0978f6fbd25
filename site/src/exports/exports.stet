// Downloading what remains. It's always the study as it is, even while a detour is being tried out.
import browser
import icons { Icon }
import locale
import widgets/menus
import ../desk
import ../rules/globe { Position }
import ../rules/wording { file_stem }
import ./overlay
import ./report
import ./sheet

pub view ExportMenu() {
  <menus.Menu class="primary" disabled={desk.assessment.outlook == :incomplete}>
    view label() { "Export" }
    <menus.MenuItem on.click={download_report()}>
      <Icon name={icons.file_text}/>"Remaining risks as a report"
    </menus.MenuItem>
    <menus.MenuItem on.click={download_sheet()}>
      <Icon name={icons.sheet}/>"Remaining risks as CSV"
    </menus.MenuItem>
    if desk.study.origin is some(origin) {
      <menus.MenuItem on.click={download_overlay(origin)}>
        <Icon name={icons.map_pin}/>"Remaining risks as KML"
      </menus.MenuItem>
    }
  </menus.Menu>
}

fn download_report() {
  today = locale.local_date(Clock.now()) else panic("today is a date")
  Files.download(
    File([report.write(desk.study, today).text()], "{file_stem(desk.study)}-risks.html")
  )
}

fn download_sheet() {
  Files.download(File([sheet.write(desk.study)], "{file_stem(desk.study)}-risks.csv"))
}

fn download_overlay(origin: Position) {
  Files.download(File([overlay.write(desk.study, origin)], "{file_stem(desk.study)}-risks.kml"))
}
